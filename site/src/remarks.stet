// What the apprentice says.
import ./rules/alphabet { Letter }
import ./rules/cursor { Cursor }
import ./rules/game { Game }
import ./rules/height { Height, body_part }
import ./rules/review { judge }
import ./wording { either }

pub const nothing_to_lift = "Save it! The feet already tell you every letter that you still need."

pub fn after_lift(before: [Letter], after: [Letter]) -> Text {
  ruled_out = before.filter(letter => not after.has(letter))
  "Up it goes! That isn’t {either(ruled_out)}, so it has to be {either(after)}."
}

pub fn about(game: Game, cursor: Cursor, showing: Height) -> Text {
  if game.is_solved() {
    return "You did it! Every letter is back, and so am I. Not a word to the wizard."
  }

  if game.entries.all(it => it is none) and cursor == Cursor {} {
    return "Oops. I’ve vanished the crossword from the {body_part(showing)} up. "
      + "Can you put the letters back? Their feet are your only clues."
  }

  if game.entries.all(it => it is not none)
      and game.puzzle.grid.slots.first_where(it => judge(game, it) != :plausible) is some(slot) {
    return "Every square is filled, but the spell holds. Have another look at {slot.title()}."
  }

  was_raised = game.puzzle.heights[cursor.square] > showing and not game.lifted.has(cursor.square)
  about_square(game, cursor, was_raised)
}

fn about_square(game: Game, cursor: Cursor, was_raised: Bool) -> Text {
  options = game.puzzle.options[cursor.square]
  if was_raised {
    return "More of this one shows, to rule out a second answer. It’s {either(options)}."
  }

  if options.size == 1 {
    return "I’d know those feet anywhere. Only {either(options)} stands like that."
  }

  crossing = cursor.turned().slot(game.puzzle.grid)
  "Those feet belong to {either(options)}. It has to make a word in {crossing.title()} too."
}
