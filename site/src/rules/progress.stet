// A game in the form that's saved. The puzzle itself isn't, since it can be made again from its
// date.
import json { Json }
import ./alphabet { Letter }
import ./game { Game }
import ./height { Height }
import ./puzzle { Puzzle }
import ./saved_lifts { counted_lookalikes, repeat_lift }

// `entries` has a dot for each empty square. `heights` has how much now shows of each square in
// `lifted`, and `strikes` has each square's struck letters. Earlier versions saved neither. The
// diary counts a day's saves in `revision`, so that a tab can tell if the board was changed and put
// back.
pub data Progress {
  fingerprint: Text,
  entries: Text,
  lifted: List<Int>,
  heights: List<Int> = [],
  strikes: List<Text> = [],
  is_solved: Bool,
  revision: u32 = 0,
}

Progress is Json

spec fn Progress.letter_at(self, square: Int) -> Letter? {
  if square < @entries.size { Letter.of(@entries[square]) } else { none }
}

fn Progress.struck_at(self, square: Int) -> List<Letter> {
  letters_in(@strikes.get(square) else "")
}

fn letters_in(text: Str) -> List<Letter> { text.bytes.filter_map(byte => Letter.of(byte)) }

fn text_of(struck: [Letter]) -> Text {
  claim letters_in(result) == struck

  var text = ""
  for letter in struck { text.push(u8(letter)) }
  text
}

spec fn Progress.has_lifts_of(self, game: Game) -> Bool {
  @lifted == game.lifted
    and @heights.size == @lifted.size
    and every i, square in game.lifted { @heights[i] == game.puzzle.heights[square] }
}

pub fn progress_of(game: Game) -> Progress {
  claim result.fingerprint == fingerprint_of(game.puzzle.answer)
  claim result.has_lifts_of(game) and result.is_solved == game.is_solved()
  claim every square, entry in game.entries { result.letter_at(square) == entry }
  claim every square, struck in game.strikes { result.struck_at(square) == struck }

  var entries = ""
  for entry in game.entries {
    entries.push(if entry is some(letter) { u8(letter) } else { '.' })
  }

  Progress {
    fingerprint: fingerprint_of(game.puzzle.answer),
    entries,
    lifted: game.lifted,
    heights: game.lifted.map(square => Int(game.puzzle.heights[square])),
    strikes: game.strikes.map(struck => text_of(struck)),
    is_solved: game.is_solved(),
  }
}

// What was saved may have been edited by hand, so any part that makes no sense is left out.
pub fn resume(take puzzle: Puzzle, saved: Progress?) -> Game {
  spec start = old puzzle
  spec is_own = saved is some(it) and it.fingerprint == fingerprint_of(start.answer)

  // No save can change the puzzle, or raise a square without spending a lift on it.
  claim result.began_as(start)

  // A save with another fingerprint leaves no trace.
  claim if not is_own { result.lifted.is_empty() and result.is_blank() }

  // Each letter goes back in its square, and the first three lifts that are on the grid stay spent.
  claim if is_own and saved is some(own) {
    every square, entry in result.entries { entry == own.letter_at(square) }
  }

  claim if is_own and saved is some(own) {
    on_grid = own.lifted.filter(square => 0 <= square < start.answer.size)
    result.lifted == on_grid[..min(3, on_grid.size)]
  }

  // So do the strikes that the square can have, and an earlier version's save has none.
  claim if is_own and saved is some(own) {
    every square, struck in result.strikes {
      struck == result.tidied(square, own.struck_at(square))
    }
  }

  claim if saved is some(own) and own.strikes.is_empty() {
    every struck in result.strikes { struck.is_empty() }
  }

  // Each lift comes back at the height that it reached.
  claim every played: Game {
    if is_own and saved is some(own) and played.began_as(start) and own.has_lifts_of(played) {
      result.lifted == played.lifted and result.puzzle.heights == played.puzzle.heights
    }
  }

  // If the puzzle has been given extra height since, a lifted square shows the higher of the two.
  claim every played: Game {
    if is_own
        and saved is some(own)
        and own.has_lifts_of(played)
        and played.entries.size == start.answer.size {
      result.lifted == played.lifted and shows_lifts_of(result, played, start)
    }
  }

  // An earlier version's lifts all counted lookalikes, and come back as high as they were.
  claim if is_own and saved is some(own) and own.heights.is_empty() {
    counted_lookalikes(result, start)
  }

  var game = Game(puzzle)
  progress = saved else return game
  if progress.fingerprint != fingerprint_of(game.puzzle.answer) { return game }

  for square in 0..min(progress.entries.size, game.entries.size) {
    game.enter(square, Letter.of(progress.entries[square]))
  }

  for i, square in progress.lifted {
    invariant every played: Game {
      if progress.has_lifts_of(played) and played.entries.size == start.answer.size {
        game.lifted == played.lifted[..i] and shows_lifts_of(game, played, start)
      }
    }

    repeat_lift(edit game, square, progress.height_of_lift(i))
  }

  for square in 0..game.entries.size { game.set_strikes(square, progress.struck_at(square)) }

  game
}

spec fn shows_lifts_of(game: Game, played: Game, start: Puzzle) -> Bool {
  every square, from in start.heights {
    game.puzzle.heights[square]
      == if game.lifted.has(square) { max(played.puzzle.heights[square], from) } else { from }
  }
}

fn Progress.height_of_lift(self, index: Int) -> Height? { Height.of(try @heights.get(index)) }

// Every move is saved, and the game on the screen is resumed from that, so nothing may be lost.
pub proof fn comes_back_as_saved(game: Game, start: Puzzle) {
  require game.began_as(start)
  claim if progress_of(game) returns saved and resume(start, saved) returns resumed {
    resumed == game
  }
}

// A change to the answer words gives a date a new puzzle, which mustn't get the old one's letters.
fn fingerprint_of(answer: [Letter]) -> Text {
  var hash = u32(0)
  for letter in answer { hash = (hash *% 31) +% u32(letter) }
  hash.hex(8)
}
