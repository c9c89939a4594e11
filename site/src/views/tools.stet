import icons { Icon }
import widgets/dialog
import ../calendar
import ../focus
import ../rules/game { lifts_allowed }
import ../session
import ./word_book { WordBook }

pub view Tools() {
  var is_book_open = false

  left = session.game.lifts_left()

  <div class="actions">
    <button
      class="gold lift"
      aria-label="Lift the spell, {left} left"
      disabled={left == 0}
      on.click={
        session.lift()
        focus.go_to_cursor()
      }
    >
      <span>"Lift the spell"</span>
      <span class="stars">
        for star in 0..lifts_allowed {
          <span class.spent={star >= left}><Icon name={icons.sparkle}/></span>
        }
      </span>
    </button>
    <div class="actions others">
      <button class="book" on.click={@is_book_open = true}>
        <Icon name={icons.book_open}/>"Word list"
      </button>
      <RubOut/>
    </div>
    if @is_book_open { <WordBook on.close={@is_book_open = false}/> }
  </div>
}

pub view RubOut() {
  <button
    class="icon"
    aria-label="Rub out every letter"
    data-tip="Rub out every letter"
    disabled={session.game.is_blank()}
    on.click={await ask_to_rub_out()}
  >
    <Icon name={icons.eraser}/>
  </button>
}

fn ask_to_rub_out() {
  asked_about = calendar.date
  is_sure = await dialog.confirm(
    "Rub out every letter?",
    detail: "Your strikes go too. Any lifts that you’ve used stay used.",
    accept: "Rub out",
    decline: "Keep them",
    is_destructive: true,
  )

  // The browser's Back button can change the day while the question is open.
  if is_sure and calendar.date == asked_about {
    session.rub_out()
    focus.go_to_cursor()
  }
}
