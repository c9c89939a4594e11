// Keeps each day's progress in the browser, and the same in every tab.
import json { Json }
import storage
import time
import ./rules/progress { Progress }

data Diary { days: Map<Text, Progress> = Map() }
Diary is Json

const diary_key = "only-the-feet-show"

// This is the only area that keeps its latest writes if the browser is killed.
live diary = storage.slot(diary_key, Diary {}, area: :unsent)

// The first release saved here. A day is read from it until that day is played again.
live first_diary = storage.slot(diary_key, Diary {})

pub fn progress_on(date: time.Date) -> Progress? {
  @diary.value.days.get("{date}") else @first_diary.value.days.get("{date}")
}

// A tab that was frozen may have missed another's moves, and mustn't save over them.
pub fn catch_up() {
  @diary.read_again()
  @first_diary.read_again()
}

pub fn record(date: time.Date, progress: Progress) {
  @diary.change(it => it.days["{date}"] = copy progress)
}
