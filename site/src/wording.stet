// The page's sentences about a game.
import ./rules/alphabet { Letter, spell }
import ./rules/game { Game }
import ./rules/grid { Slot }
import ./rules/height { body_part }
import ./rules/review
import ./rules/week { Weekday }

// Gives "A", "A or H", "A, H or M" and so on.
pub fn either(letters: [Letter]) -> Text {
  var names = letters.map(letter => spell([letter]))
  last = names.pop() else return ""
  if names.is_empty() { last } else { "{names.join(", ")} or {last}" }
}

pub fn position(game: Game, square: Int) -> Text {
  place = game.puzzle.grid.places[square]
  "Row {place.row + 1}, column {place.column + 1}"
}

// All that a square shows, for someone who can't see it.
pub fn describe_square(game: Game, square: Int) -> Text {
  entry = if game.entries[square] is some(letter) { spell([letter]) } else { "empty" }
  joiner = if review.has_wrong_feet(game, square) { "but has" } else { "with" }
  small = small_letters(game, square)
  "{position(game, square)}: {entry}, {joiner} the feet of {either(game.puzzle.options[square])}"
    + if small.is_empty() { "" } else { ", and your strikes leave {either(small)}" }
}

// An empty square with strikes shows its other lookalikes.
pub fn small_letters(game: Game, square: Int) -> List<Letter> {
  if game.entries[square] is not none or game.strikes[square].is_empty() { return [] }
  game.unstruck(square)
}

pub fn describe_choice(game: Game, square: Int, letter: Letter) -> Text {
  state = if game.strikes[square].has(letter) { ", struck out" } else { "" }
  "{position(game, square)}: {spell([letter])}{state}"
}

pub fn describe_slot(game: Game, slot: Slot, is_striking: Bool) -> Text {
  if slot.squares.first_where(it => review.has_wrong_feet(game, it)) is some(square) {
    return "The {entered(game, [square])} has the wrong feet."
  }

  match review.judge(game, slot) {
    :plausible => "{entered(game, slot.squares)} is in the word list."
    :unlisted => "{entered(game, slot.squares)} isn’t in the word list."
    _ if is_striking => "Type or pick letters to strike out."
    else => "Type a word, or pick its letters."
  }
}

fn entered(game: Game, squares: [Int]) -> Text { spell(squares.filter_map(it => game.entries[it])) }

pub fn describe_win(game: Game, weekday: Weekday) -> Text {
  lifts = if game.lifted.is_empty() {
    "no lifts"
  } else {
    game.lifted.size.with_noun("lift", "lifts")
  }

  "{game.puzzle.grid.slots.size} words restored from the {body_part(weekday.showing)} up, with {lifts}."
}

// The grid in emoji, which shows where the lifts went and none of the letters.
pub fn picture(game: Game) -> Text {
  grid = game.puzzle.grid
  var rows = List.filled(grid.side, List.filled(grid.side, "⬛"))
  for square, place in grid.places {
    rows[place.row][place.column] = if game.lifted.has(square) { "✨" } else { "👣" }
  }

  rows.map(row => row.join("")).join("\n")
}
