// How the puzzles get harder through the week.
import time
import ./height { Height }

// `showing` is the height that the spell misses, before any that's added to settle a doubt.
pub table Weekday | title: Str  | showing: Height | shape: Str {
  monday          | "Monday"    | 7               | "#... .... .... ...#"
  tuesday         | "Tuesday"   | 6               | "...## ...## ..... ##... ##..."
  wednesday       | "Wednesday" | 5               | "##... #.... ..... ....# ...##"
  thursday        | "Thursday"  | 4               | "....# ....# ..... #.... #...."
  friday          | "Friday"    | 3               | "#...# ..... ..... ..... #...#"
  saturday        | "Saturday"  | 2               | "###... ##.... ##.... ....## ....## ...###"
  sunday          | "Sunday"    | 1               | "...### ....## .....# #..... ##.... ###..."
}

// Harder days leave less and less showing.
claim every earlier: Weekday {
  every later: Weekday {
    if Int(earlier) < Int(later) { later.showing < earlier.showing }
  }
}

pub fn weekday_of(date: time.Date) -> Weekday { Weekday.all[date.weekday() - 1] }

expect weekday_of(time.Date { year: 2027, month: 1, day: 4 }) == :monday
expect weekday_of(time.Date { year: 2027, month: 1, day: 10 }) == :sunday
