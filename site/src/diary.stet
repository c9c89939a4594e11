// Keeps each day's progress in the browser, and the same in every tab.
import json { Json }
import storage
import time
import ./rules/progress { Progress }

data Diary { days: Map<Text, Progress> = Map() }
Diary is Json { is_saved = true }

const diary_key = "only-the-feet-show"

// This is the only area that keeps its latest writes if the browser is killed.
live diary = storage.slot(diary_key, Diary {}, from_text: read_diary, area: :unsent)

// The first release saved here. A day is read from it until that day is played again.
live first_diary = storage.slot(diary_key, Diary {}, from_text: read_diary)

pub fn progress_on(date: time.Date) -> Progress? {
  @diary.value.days.get("{date}") else @first_diary.value.days.get("{date}")
}

// A tab that was frozen may have missed another's moves, and mustn't save over them.
pub fn catch_up() {
  @diary.read_again()
  @first_diary.read_again()
}

pub fn record(date: time.Date, progress: Progress) {
  @diary.change(it => {
    earlier = it.days.get("{date}")?.revision else 0
    it.days["{date}"] = Progress { ..progress, revision: earlier +% 1 }
  })
}

fn read_diary(text: Str) -> Diary? { json.try_decode<Diary>(text) else salvage(text) }

data DamagedDiary { days: Map<Text, json.RawJson> }
DamagedDiary is Json

// A day that can't be read is left out, so that it doesn't take the others with it.
fn salvage(text: Str) -> Diary? {
  damaged = try json.try_decode<DamagedDiary>(text)
  var days = Map<Text, Progress>()
  for date, saved in damaged.days {
    if json.try_decode<Progress>(saved.text()) is some(progress) { days[date] = progress }
  }

  Diary { days }
}
