// Which day's puzzle is open.
import locale
import time

pub var date = read_clock()

fn read_clock() -> time.Date { locale.local_date(Clock.now()) else time.date(Clock.now()) }
