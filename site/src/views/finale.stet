// What takes the picker's place once the crossword is restored.
import browser
import icons { Icon }
import widgets/toasts
import ../calendar
import ../rules/alphabet { spell }
import ../rules/height { body_part }
import ../rules/week { weekday_of }
import ../session
import ../wording
import ./glyph { Lettering }
import ./tools { RubOut }

pub view Finale() {
  puzzle = session.game.puzzle

  <section class="panel finale">
    <hgroup>
      <h2>"The spell is broken"</h2>
      <p>{wording.describe_win(session.game, calendar.weekday)}</p>
    </hgroup>
    <ul>
      for i, slot in puzzle.grid.slots key i {
        word = spell(slot.squares.map(square => puzzle.answer[square]))
        <li style.--order={i}><Lettering text={word} height={calendar.weekday.showing}/></li>
      }
    </ul>
    <footer class="actions">
      if calendar.date.plus_days(1) is some(next) {
        weekday = weekday_of(next)
        <a class="button gold" href="?day={next}">
          "Try {weekday.title}’s {body_part(weekday.showing)}"
        </a>
      }
      <button on.click={await copy_result()}><Icon name={icons.share_2}/>"Copy result"</button>
      <RubOut/>
    </footer>
  </section>
}

fn copy_result() {
  result = [
    "Only the Feet Show, {calendar.date}",
    wording.describe_win(session.game, calendar.weekday),
    wording.picture(session.game),
    "{window.location.origin}{window.location.pathname}?day={calendar.date}",
  ].join("\n")

  if await Clipboard.write(result) {
    toasts.show("Copied, with no spoilers.", kind: :success)
  } else {
    toasts.show("This browser wouldn’t copy it.", kind: :error)
  }
}
