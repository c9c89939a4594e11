// Puts a save's lifts back. Early versions saved no heights, so those are worked out again.
import ./alphabet { Letter, letters }
import ./game { Game }
import ./height { Height }
import ./lifts { first_halving, lifted_height }
import ./lookalikes { look_alike }
import ./puzzle { Puzzle }

// How much of a letter shows after some lifts that counted its lookalikes.
spec fn height_after(letter: Letter, from: Height, lifts: Int) -> Height {
  if lifts <= 0 { return from }
  before = height_after(letter, from, lifts - 1)
  first_halving(letter, letters.filter(other => look_alike(letter, other, before)), before)
}

// Whether each square shows just what it would if all the lifts had counted lookalikes.
pub spec fn counted_lookalikes(game: Game, start: Puzzle) -> Bool {
  game.puzzle.answer == start.answer and every square, letter in start.answer {
    game.puzzle.heights[square]
      == height_after(letter, start.heights[square], game.lifted.count_of(square))
  }
}

// Redoes a lift from a saved game, unless it's off the grid or one too many. Its square may have
// been given more height since then, to rule out an added word. If the save has no height for it,
// it counts lookalikes, as lifts did before heights were saved.
pub fn repeat_lift(edit game: Game, square: Int, reached: Height?) {
  spec is_allowed = 0 <= square < old game.entries.size and old game.lifted.size < 3
  claim game.lifted == if is_allowed { old game.lifted + [square] } else { old game.lifted }
  claim game.entries == old game.entries
  claim if every struck in old game.strikes { struck.is_empty() } {
    every struck in game.strikes { struck.is_empty() }
  }

  claim every start: Puzzle {
    if (old game).began_as(start) { game.began_as(start) }
  }

  claim every other, was in old game.puzzle.heights {
    if other != square or not is_allowed {
      game.puzzle.heights[other] == was
    } else if reached is some(height) {
      game.puzzle.heights[other] == max(height, was)
    }
  }

  claim every start: Puzzle {
    if reached is none and counted_lookalikes(old game, start) { counted_lookalikes(game, start) }
  }

  if not 0 <= square < game.entries.size or game.lifts_left() == 0 { return }
  match reached {
    some(height) => game.lift_at(square, max(height, game.puzzle.heights[square]))
    none => game.lift_at(square, lifted_height(game, square, game.puzzle.options[square]))
  }
}
