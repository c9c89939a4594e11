import ../focus
import ../keyboard
import ../rules/alphabet { Letter, feet, spell, strokes_of }
import ../rules/height { Height, top_of, waist }
import ../rules/review
import ../rules/strokes { Stroke, path }
import ../session
import ../wording

pub view Board() {
  grid = session.game.puzzle.grid

  <div
    class="board"
    class.solved={session.is_solved}
    class.striking={session.is_striking and not session.is_solved}
    role="group"
    aria-label="Crossword"
    style.--side={grid.side}
    on.keydown={keyboard.press_on_board(event)}
    // Some browsers would click the square as Space comes up, and so turn a second time.
    on.keyup={if event.key == " " { event.prevent_default() }}
  >
    for square in 0..grid.places.size { <Square square={square}/> }
  </div>
}

view Square(square: Int) {
  puzzle = session.game.puzzle
  place = puzzle.grid.places[square]
  height = puzzle.heights[square]
  has_cursor = session.cursor.square == square
  small = wording.small_letters(session.game, square)

  <button
    id={focus.square_id(square)}
    class="plain square"
    class.in-word={session.slot.squares.has(square)}
    class.has-cursor={has_cursor}
    class.lifted={session.game.lifted.has(square)}
    class.unlisted={session.unlisted_slots.any(slot => slot.squares.has(square))}
    class.wrong-feet={review.has_wrong_feet(session.game, square)}
    aria-label={wording.describe_square(session.game, square)}
    tabindex={if has_cursor { 0 } else { -1 }}
    style.grid-row={place.row + 1}
    style.grid-column={place.column + 1}
    style.--showing={top_of(height)}
    style.--diagonal={place.row + place.column}
    on.click={session.select(square)}
  >
    <span class="mist"></span>
    if puzzle.grid.number_at(square) is some(number) { <small>"{number}"</small> }
    if not small.is_empty() { <SmallLetters letters={small} height={height}/> }
    if session.game.entries[square] is some(letter) {
      <Ink class="entry" strokes={strokes_of(letter)} key={letter}/>
    }
    <Ink class="scraps" strokes={feet(puzzle.answer[square], height)}/>
  </button>
}

view SmallLetters(letters: [Letter], height: Height) {
  rows = if letters.size > 4 { 2 } else { 1 }

  <span
    class="unstruck"
    class.in-corner={height >= waist}
    style.--rows={rows}
    style.--columns={letters.size.ceil_div(rows)}
  >
    for letter in letters { <b>{spell([letter])}</b> }
  </span>
}

view Ink(strokes: [Stroke], ...svg) {
  <svg viewBox="-650 -2200 2500 2500" aria-hidden="true" ...><path d={path(strokes)}/></svg>
}
