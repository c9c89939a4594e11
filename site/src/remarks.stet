// What the apprentice says.
import ./rules/alphabet { Letter }
import ./rules/cursor { Cursor }
import ./rules/game { Game }
import ./rules/height { Height, body_part }
import ./rules/lifts { Lift }
import ./rules/review { judge }
import ./wording { either }

pub const striking_is_on =
  "Striking is on. Type or pick a letter to strike it out or bring it back."

pub const striking_is_off = "Striking is off, so letters go into their squares again."

pub const strikes_stay_cleared =
  "That would strike out all that a lift has left in its square, so I’ve cleared those strikes."

pub fn last_letter(letter: Letter) -> Text {
  "I can’t strike out {either([letter])}. It’s the last letter left, and this square has to be something."
}

pub fn nothing_to_lift(game: Game) -> Text {
  has_strikes =
    game.squares().any(it => not game.is_restored(it) and not game.strikes[it].is_empty())
  clues = if has_strikes { "The feet and your strikes" } else { "The feet" }
  "Save it! {clues} already tell you every letter that you still need."
}

pub fn after_lift(before: Game, after: Game, lift: Lift) -> Text {
  left = after.puzzle.options[lift.square]
  ruled_out = before.puzzle.options[lift.square].filter(letter => not left.has(letter))
  news = "Up it goes! That isn’t {either(ruled_out)}, so it has to be {either(left)}."
  if not lift.has_cleared { return news }
  "{news} You’d struck {if left.size == 1 { "that" } else { "those" }} out, so I’ve cleared the strikes."
}

pub fn about(game: Game, cursor: Cursor, showing: Height) -> Text {
  if game.is_solved() {
    return "You did it! Every letter is back, and so am I. Not a word to the wizard."
  }

  if game.is_blank() and cursor == Cursor {} {
    return "Oops. I’ve vanished the crossword from the {body_part(showing)} up. "
      + "Can you put the letters back? Their feet are your only clues."
  }

  if game.entries.all(it => it is not none)
      and game.puzzle.grid.slots.first_where(it => judge(game, it) != :plausible) is some(slot) {
    return "Every square is filled, but the spell holds. Have another look at {slot.title()}."
  }

  was_raised = game.puzzle.heights[cursor.square] > showing and not game.lifted.has(cursor.square)
  about_square(game, cursor, was_raised)
}

fn about_square(game: Game, cursor: Cursor, was_raised: Bool) -> Text {
  options = game.puzzle.options[cursor.square]
  if was_raised {
    return "More of this one shows, to rule out a second answer. It’s {either(options)}."
  }

  if options.size == 1 {
    return "I’d know those feet anywhere. Only {either(options)} stands like that."
  }

  crossing = cursor.turned().slot(game.puzzle.grid)
  "Those feet belong to {either(options)}. It has to make a word in {crossing.title()} too."
}
