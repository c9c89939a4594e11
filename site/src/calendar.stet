// Which day's puzzle is open.
import locale
import time
import ./rules/week { weekday_of }

pub var date = read_clock()
pub live weekday = weekday_of(@date)

fn read_clock() -> time.Date { locale.local_date(Clock.now()) else time.date(Clock.now()) }
