// Keeps each day's progress in the browser, and the same in every tab.
import json { Json }
import storage
import time
import ./rules/progress { Progress }

data Diary { days: Map<Text, Progress> = Map() }
Diary is Json { is_saved = true }

const diary_key = "only-the-feet-show"

// This is the only area that keeps its latest writes if the browser is killed.
live diary = storage.slot(diary_key, Diary {}, from_text: read_diary, area: :unsent)

// The first release saved here. A day is read from it until that day is played again.
live first_diary = storage.slot(diary_key, Diary {}, from_text: read_diary)

// After a crash, the latest saves come back a moment after the page opens. A save that's made
// before then would take the place of them all.
pub type Saves = awaited | back | out_of_reach
pub var saves = Saves.awaited

// What's played while the saves are out of reach.
var unsaved = Diary {}

// Stet gives up on putting saves back after 20 seconds, and its wait begins before this one.
const longest_wait = 15s

// Stet says nothing if there's nothing to put back, but it only reads a file once that's settled.
// So any answer will do, even a refusal. site/test/crash.mjs checks all this in a real browser.
task wait_for_saves {
  start = Clock.monotonic()
  _ = await Storage.get_file(diary_key)
  @saves = if Clock.monotonic() - start < longest_wait { :back } else { :out_of_reach }
}

pub fn progress_on(date: time.Date) -> Progress? {
  day = "{date}"
  @unsaved.days.get(day) else @diary.value.days.get(day) else @first_diary.value.days.get(day)
}

// A tab that was frozen may have missed another's moves, and mustn't save over them.
pub fn catch_up() {
  @diary.read_again()
  @first_diary.read_again()
}

pub fn record(date: time.Date, progress: Progress) {
  match @saves {
    :awaited => panic("a move was made before the saves were back")
    :back => @diary.change(it => it.write(date, progress))
    :out_of_reach => @unsaved.write(date, progress)
  }
}

fn Diary.write(edit self, date: time.Date, progress: Progress) {
  earlier = @days.get("{date}")?.revision else 0
  @days["{date}"] = Progress { ..progress, revision: earlier +% 1 }
}

fn read_diary(text: Str) -> Diary? { json.try_decode<Diary>(text) else salvage(text) }

data DamagedDiary { days: Map<Text, json.RawJson> }
DamagedDiary is Json

// A day that can't be read is left out, so that it doesn't take the others with it.
fn salvage(text: Str) -> Diary? {
  damaged = try json.try_decode<DamagedDiary>(text)
  var days = Map<Text, Progress>()
  for date, saved in damaged.days {
    if json.try_decode<Progress>(saved.text()) is some(progress) { days[date] = progress }
  }

  Diary { days }
}
