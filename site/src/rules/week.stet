// How the puzzles get harder through the week.
import time
import ./height { Height }

// `showing` is the height that the spell misses, before any that's added to settle a doubt.
// At least `doubtful` of the words can't be told from their own feet, and need their crossings.
pub table Weekday | title: Str  | showing: Height | doubtful: Int | shape: Str {
  monday          | "Monday"    | 7               | 3             | "#... .... .... ...#"
  tuesday         | "Tuesday"   | 6               | 4             | "...## ...## ..... ##... ##..."
  wednesday       | "Wednesday" | 5               | 5             | "##... #.... ..... ....# ...##"
  thursday        | "Thursday"  | 4               | 6             | "...## ....# ..... #.... #...."
  friday          | "Friday"    | 3               | 7             | "#.... #.... ..... ....# ....#"
  saturday        | "Saturday"  | 2               | 8             | "###... ##.... ##.... ....## ....## ...###"
  sunday          | "Sunday"    | 1               | 9             | "...### ....## .....# #..... ##.... ###..."
}

// Harder days leave less and less showing.
claim every earlier: Weekday {
  every later: Weekday {
    if Int(earlier) < Int(later) { later.showing < earlier.showing }
  }
}

// Crossings are needed on every day, and for more words on a harder one.
claim every weekday: Weekday { weekday.doubtful >= 3 + Int(weekday) }

pub fn weekday_of(date: time.Date) -> Weekday { Weekday.all[date.weekday() - 1] }

expect weekday_of(time.Date { year: 2027, month: 1, day: 4 }) == :monday
expect weekday_of(time.Date { year: 2027, month: 1, day: 10 }) == :sunday
