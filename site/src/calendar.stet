// Which day's puzzle is open.
import locale
import router
import time
import ./rules/week { weekday_of }

pub var today = read_clock()

// This stays as it is at midnight, so that a puzzle isn't taken from someone who's playing it.
var arrived_on = read_clock()

pub live date = time.Date.parse(router.query("day") else "") else @arrived_on
pub live weekday = weekday_of(@date)

task follow_clock {
  loop {
    await sleep(1m)
    @today = read_clock()
  }
}

fn read_clock() -> time.Date { locale.local_date(Clock.now()) else time.date(Clock.now()) }
