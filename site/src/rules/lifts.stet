// Chooses the square that a lift goes to, and how high it goes.
import ./alphabet { Letter }
import ./doubt { counted, letters_to_count }
import ./game { Game }
import ./height { Height, full_height }
import ./lookalikes { look_alike }
import ./puzzle { Puzzle }

// `has_cleared` is true if the square's strikes were cleared, since they were all that it had left.
pub data Lift { square: Int, has_cleared: Bool }

// The claims go by these spec functions, which the code doesn't use.
spec fn doubt(game: Game, square: Int) -> Int { counted(game, square).size }

spec fn halves_wrong_letters(letter: Letter, among: [Letter], to: Height) -> Bool {
  2 * among.count(other => other != letter and look_alike(letter, other, to))
    <= among.count(other => other != letter)
}

// Whether `to` is the first height that rules out at least half of the wrong letters among these.
spec fn is_one_lift(letter: Letter, among: [Letter], from: Height, to: Height) -> Bool {
  from <= to and halves_wrong_letters(letter, among, to) and every lower: Height {
    if from <= lower < to { not halves_wrong_letters(letter, among, lower) }
  }
}

pub spec fn first_halving(letter: Letter, among: [Letter], from: Height) -> Height {
  decreases full_height - from
  claim every to: Height {
    if is_one_lift(letter, among, from, to) { result == to }
  }

  if from == full_height or halves_wrong_letters(letter, among, from) { return from }
  first_halving(letter, among, from + 1)
}

// How many notches a lift would raise a square by, if it counted these letters.
spec fn rise(game: Game, square: Int, among: [Letter]) -> Int {
  first_halving(game.puzzle.answer[square], among, game.puzzle.heights[square])
    - game.puzzle.heights[square]
}

// Lifts the spell on one square. Returns none, and spends nothing, if the lifts have run out or
// no square is in doubt.
pub fn lift(edit game: Game) -> Lift? {
  spec was = old game
  spec size = was.entries.size
  claim (result is none)
    == (was.lifted.size == 3 or every square in 0..size { doubt(was, square) <= 1 })
  claim if result is none { identical(game, was) }
  claim game.entries == was.entries and game.puzzle.answer == was.puzzle.answer
  claim every start: Puzzle {
    if was.began_as(start) { game.began_as(start) }
  }

  claim game.puzzle.grid == was.puzzle.grid

  // A hint goes to the square with the most letters still possible.
  claim if result is some(Lift { square, .. }) {
    0 <= square < size
      and game.lifted == was.lifted + [square]
      and every other in 0..size { doubt(was, other) <= doubt(was, square) }
  }

  // It's never wasted on a letter that's right already, and it leaves the other squares alone.
  claim if result is some(Lift { square, .. }) {
    was.entries[square] != was.puzzle.answer[square] and every other in 0..size {
      other == square or game.puzzle.heights[other] == was.puzzle.heights[other]
    }
  }

  // It always shows more, and stops once it has ruled out half of that square's wrong letters.
  claim if result is some(Lift { square, .. }) {
    (from, to) = (was.puzzle.heights[square], game.puzzle.heights[square])
    from < to and is_one_lift(game.puzzle.answer[square], counted(was, square), from, to)
  }

  // The player always learns something from it: the square loses a lookalike that wasn't struck.
  claim if result is some(Lift { square, .. }) {
    any letter in was.puzzle.options[square] {
      not was.strikes[square].has(letter) and not game.puzzle.options[square].has(letter)
    }
  }

  // Its strikes are tidied, and no other square's change.
  claim if result is some(Lift { square, .. }) {
    every other, struck in was.strikes {
      game.strikes[other] == if other == square { game.tidied(square, struck) } else { struck }
    }
  }

  // It says that they were cleared exactly when every lookalike that's left had been struck.
  claim if result is some(Lift { square, has_cleared }) {
    has_cleared == every letter in game.puzzle.options[square] { was.strikes[square].has(letter) }
  }

  // A square is only lifted again if no other that's as doubtful is waiting for its first lift.
  claim if result is some(Lift { square, .. }) and was.lifted.has(square) {
    every other in 0..size {
      doubt(was, other) < doubt(was, square) or was.lifted.has(other)
    }
  }

  // Any other tie goes to the lift of fewest notches, and then to the first in reading order.
  claim if result is some(Lift { square, .. }) {
    rise = game.puzzle.heights[square] - was.puzzle.heights[square]
    every other, from in was.puzzle.heights {
      is_tied =
        doubt(was, other) == doubt(was, square) and was.lifted.has(other) == was.lifted.has(square)
      its_rise = first_halving(game.puzzle.answer[other], counted(was, other), from) - from
      if is_tied { rise < its_rise or (rise == its_rise and square <= other) }
    }
  }

  if game.lifts_left() == 0 { return none }
  doubts = letters_to_count(game)
  square = try most_doubtful_square(game, doubts)
  if doubts[square].size <= 1 { return none }
  height = lifted_height(game, square, doubts[square])
  prove doubts[square][0] != doubts[square][1]
  prove any letter in doubts[square] { not look_alike(game.puzzle.answer[square], letter, height) }
  Lift { square, has_cleared: game.lift_at(square, height) }
}

// A tie goes to a square that hasn't been lifted, then to the smallest lift, and then to the first.
fn most_doubtful_square(game: Game, doubts: [List<Letter>]) -> Int? {
  proved require doubts.size == game.entries.size
  claim (result is none) == doubts.is_empty()
  claim if result is some(square) {
    0 <= square < doubts.size and every other, among in doubts {
      among.size < doubts[square].size
        or (among.size == doubts[square].size
          and (game.lifted.has(square), rise(game, square, doubts[square]), square)
            <= (game.lifted.has(other), rise(game, other, among), other))
    }
  }

  most = try doubts.map(it => it.size).max()
  tied = game.squares().filter(square => doubts[square].size == most)
  tied.min_by(square => {
    notches = lifted_height(game, square, doubts[square]) - game.puzzle.heights[square]
    (game.lifted.has(square), notches, square)
  })
}

// A lift goes just far enough to rule out at least half of the wrong letters among these.
pub fn lifted_height(game: Game, square: Int, among: [Letter]) -> Height {
  require 0 <= square < game.entries.size
  claim is_one_lift(game.puzzle.answer[square], among, game.puzzle.heights[square], result)
  claim result == game.puzzle.heights[square] + rise(game, square, among)

  letter = game.puzzle.answer[square]
  wrong = among.filter(other => other != letter)
  for height in game.puzzle.heights[square]..=full_height {
    if wrong.count(other => look_alike(letter, other, height)) <= wrong.size / 2 { return height }
  }

  panic("a whole letter has no lookalikes")
}
