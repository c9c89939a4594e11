// Keeps each day's progress in the browser, and the same in every tab.
import json { Json }
import storage
import time
import ./rules/progress { Progress }

data Diary { days: Map<Text, Progress> = Map() }
Diary is Json

live diary = storage.slot("only-the-feet-show", Diary {})

pub fn progress_on(date: time.Date) -> Progress? { @diary.value.days.get("{date}") }

// A tab that was frozen may have missed another's moves, and mustn't save over them.
pub fn catch_up() { @diary.read_again() }

pub fn record(date: time.Date, progress: Progress) {
  @diary.change(it => it.days["{date}"] = copy progress)
}
