// The current word, with a column of lookalikes for each square. On a phone, this is the keyboard.
import icons { Icon }
import ../focus
import ../rules/review
import ../session
import ../wording
import ./glyph { Glyph }

pub view Picker() {
  slot = session.slot

  // Every word gets room for the tallest column, so that nothing below jumps about.
  rows = session.game.puzzle.options.map(it => it.size).max() else 1

  <section
    class="panel picker"
    class.striking={session.is_striking}
    aria-label="Current word"
    on.click={focus.after_press(event)}
  >
    <header>
      <button class="ghost icon" aria-label="Previous word" on.click={session.previous_word()}>
        <Icon name={icons.chevron_left}/>
      </button>
      <hgroup>
        <h2>{slot.title()}</h2>
        <p class="verdict {review.judge(session.game, slot).name}" aria-live="polite">
          {wording.describe_slot(session.game, slot, session.is_striking)}
        </p>
      </hgroup>
      <button class="ghost icon" aria-label="Next word" on.click={session.next_word()}>
        <Icon name={icons.chevron_right}/>
      </button>
    </header>
    <div class="reels" style.--rows={rows}>
      for square in slot.squares { <Reel square={square}/> }
    </div>
  </section>
}

view Reel(square: Int) {
  puzzle = session.game.puzzle

  <div
    class="reel"
    class.has-cursor={session.cursor.square == square}
    style.--letters={puzzle.options[square].size}
  >
    for letter in puzzle.options[square] {
      <button
        class="plain"
        class.struck={session.game.strikes[square].has(letter)}
        aria-label={wording.describe_choice(session.game, square, letter)}
        aria-pressed={session.game.entries[square] == letter}
        on.click={session.pick(square, letter)}
      >
        <Glyph letter={letter} height={puzzle.heights[square]}/>
      </button>
    }
  </div>
}
