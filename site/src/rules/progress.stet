// A game in the form that's saved. The puzzle itself isn't, since it can be made again from its
// date.
import json { Json }
import ./alphabet { Letter, spell }
import ./game { Game }
import ./puzzle { Puzzle }

// `entries` has a dot for each empty square.
pub data Progress { fingerprint: Text, entries: Text, lifted: List<Int>, is_solved: Bool }
Progress is Json

pub fn progress_of(game: Game) -> Progress {
  Progress {
    fingerprint: fingerprint_of(game.puzzle),
    entries: game.entries
      .map(it => if it is some(letter) { spell([letter]) } else { "." })
      .join(""),
    lifted: game.lifted,
    is_solved: game.is_solved(),
  }
}

// What was saved may have been edited by hand, so any part that makes no sense is left out.
pub fn resume(take puzzle: Puzzle, saved: Progress?) -> Game {
  var game = Game(puzzle)
  progress = saved else return game
  if progress.fingerprint != fingerprint_of(game.puzzle) { return game }

  for square in 0..min(progress.entries.size, game.entries.size) {
    game.enter(square, Letter.of(progress.entries[square]))
  }

  for square in progress.lifted { game.repeat_lift(square) }
  game
}

// A change to the word list gives a date a new puzzle, which mustn't get the old one's letters.
fn fingerprint_of(puzzle: Puzzle) -> Text {
  var hash = u32(0)
  for letter in puzzle.answer { hash = (hash *% 31) +% u32(letter) }
  hash.hex(8)
}
