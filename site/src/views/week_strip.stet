// Links to the seven days of the week, each lettered with as much as shows on that day.
import icons { Icon }
import locale
import time
import ../calendar
import ../diary
import ../focus
import ../rules/height { body_part }
import ../rules/week { weekday_of }
import ./glyph { Lettering }

pub view WeekStrip() {
  monday = calendar.date.monday()

  <nav aria-label="Days">
    <Step label="Earlier week" date={calendar.date.plus_days(-7)}>
      <Icon name={icons.chevron_left}/>
    </Step>
    for offset in 0..7 {
      if monday.plus_days(offset) is some(date) { <Day date={date}/> }
    }
    <Step
      label="Later week"
      date={if monday < calendar.today.monday() { calendar.date.plus_days(7) } else { none }}
    >
      <Icon name={icons.chevron_right}/>
    </Step>
  </nav>
}

view Step(label: Str, date: time.Date?, children: view()) {
  if date is some(day) {
    <a
      class="step"
      href="?day={day}"
      aria-label={label}
      data-tip={label}
      on.click={focus.after_press(event)}
    >
      children()
    </a>
  } else {
    <span class="step">children()</span>
  }
}

view Day(date: time.Date) {
  weekday = weekday_of(date)
  is_solved = diary.progress_on(date)?.is_solved else false
  when = if date == calendar.today { "Today" } else { locale.date(date, :month_and_day) }

  <a
    class="day"
    class.today={date == calendar.today}
    href="?day={date}"
    aria-label="{weekday.title}, {when}{if is_solved { ", restored" } else { "" }}"
    aria-current={if date == calendar.date { "page" }}
    on.click={focus.after_press(event)}
  >
    <Lettering text={weekday.title.first_bytes(3).upper_ascii()} height={weekday.showing}/>
    <small>{when}<span class="part">" · {body_part(weekday.showing)}"</span></small>
    if is_solved { <span class="tick"><Icon name={icons.check}/></span> }
  </a>
}
