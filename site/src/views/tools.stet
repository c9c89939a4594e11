import icons { Icon }
import ../keyboard
import ../rules/game { lifts_allowed }
import ../session

pub view Tools() {
  left = session.game.lifts_left()

  <div class="tools">
    <button
      class="gold lift"
      aria-label="Lift the spell, {left} left"
      disabled={left == 0}
      on.click={
        session.lift()
        keyboard.focus_cursor()
      }
    >
      "Lift the spell"
      <span class="stars">
        for star in 0..lifts_allowed {
          <span class.spent={star >= left}><Icon name={icons.sparkle}/></span>
        }
      </span>
    </button>
  </div>
}
