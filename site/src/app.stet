import icons { Icon }
import widgets/dialog
import widgets/toasts
import widgets/tooltips
import ./calendar
import ./diary
import ./keyboard
import ./session
import ./views/apprentice { Apprentice }
import ./views/board { Board }
import ./views/families { Families }
import ./views/finale { Finale }
import ./views/glyph { Lettering }
import ./views/help { Help }
import ./views/pencil { Pencil }
import ./views/picker { Picker }
import ./views/tools { Tools }
import ./views/week_strip { WeekStrip }

// Nothing is saved without a fresh look at the diary, and a board is only rubbed out after a yes.
claim before diary.record(_, _) { diary.catch_up returned _ }
claim before session.rub_out() { dialog.confirm returned true }

view Page() {
  <div class="page dark" on.keydown={keyboard.press(event)}>
    if diary.saves == :awaited {
      <p class="waiting" role="status">"Looking for your board…"</p>
    } else {
      <Masthead/>
      if diary.saves == :out_of_reach {
        <p class="panel" role="alert">
          "This browser was too slow to find your boards, so nothing that you play now is saved. "
          "Reload to try again."
        </p>
      }
      <WeekStrip/>
      <main>
        <Apprentice/>
        <div class="stage"><Board/></div>
        <div class="desk">
          if session.is_solved {
            <Finale/>
          } else {
            <Picker/>
            <Pencil/>
            <Tools/>
          }
        </div>
      </main>
      <Families height={calendar.weekday.showing}/>
    }
    <dialog.ConfirmDialog/>
    <toasts.ToastList/>
    <tooltips.Tooltips/>
  </div>
}

view Masthead() {
  var is_help_open = false

  <header>
    <h1><Lettering text="ONLY THE FEET SHOW" height={5}/></h1>
    if calendar.date.monday() != calendar.today.monday() {
      <a class="button ghost" href="?day={calendar.today}" aria-label="Back to today">
        <Icon name={icons.calendar}/><span class="label">"Back to today"</span>
      </a>
    }
    <button class="ghost" aria-label="How to play" on.click={@is_help_open = true}>
      <Icon name={icons.circle_question_mark}/><span class="label">"How to play"</span>
    </button>
    if @is_help_open { <Help on.close={@is_help_open = false}/> }
  </header>
}
