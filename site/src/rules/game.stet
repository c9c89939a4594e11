// A puzzle, and what the player has done to it.
import ./alphabet { Letter }
import ./height { Height }
import ./puzzle { Puzzle }

pub const lifts_allowed = 3

// `entries` has the player's letter for each square, and `strikes` the lookalikes that they've
// ruled out of it. `lifted` has the squares that hints went to.
pub type Game {
  pub readonly puzzle: Puzzle,
  pub readonly entries: List<Letter?>,
  pub readonly strikes: List<List<Letter>>,
  pub readonly lifted: List<Int>,
}
  claim @entries.size == @strikes.size == @puzzle.answer.size
  claim @lifted.size <= 3
  claim every square in @lifted { 0 <= square < @entries.size }
  // Only lookalikes are struck, and an entered letter never is.
  claim every square, struck in @strikes {
    every letter in struck {
      @puzzle.options[square].has(letter) and @entries[square] != letter
    }
  }
  // Every square has a lookalike that isn't struck.
  claim every square, struck in @strikes {
    any letter in @puzzle.options[square] { not struck.has(letter) }
  }

pub fn Game.new(take puzzle: Puzzle) -> Game {
  claim identical(result.puzzle, old puzzle) and result.lifted.is_empty()
  claim result.is_blank()

  size = puzzle.answer.size
  Game { puzzle, entries: List.filled(size, none), strikes: List.filled(size, []), lifted: [] }
}

pub fn Game.is_blank(self) -> Bool {
  claim result == every square, entry in @entries { entry is none and @strikes[square].is_empty() }

  @entries.all(it => it is none) and @strikes.all(it => it.is_empty())
}

// Entering a struck letter brings it back.
pub fn Game.enter(edit self, square: Int, entry: Letter?) {
  require 0 <= square < @entries.size
  claim @entries[square] == entry
  claim @strikes[square] == (old @strikes)[square].filter(letter => entry != letter)
  claim @only_marked(square, old self)
  claim every start: Puzzle {
    if (old self).began_as(start) { @began_as(start) }
  }

  @entries[square] = entry
  @strikes[square] = @strikes[square].filter(letter => entry != letter)
}

// Whether nothing has changed but one square's letter and strikes.
pub spec fn Game.only_marked(self, square: Int, was: Game) -> Bool {
  identical(@puzzle, was.puzzle) and @lifted == was.lifted and every other in 0..@entries.size {
    other == square
      or (@entries[other] == was.entries[other] and @strikes[other] == was.strikes[other])
  }
}

pub fn Game.rub_out(edit self) {
  claim every square in 0..@entries.size { @entries[square] is none and @strikes[square] == [] }
  claim identical(@puzzle, old @puzzle) and @lifted == old @lifted

  @entries.fill(none)
  @strikes.fill([])
}

pub fn Game.is_solved(self) -> Bool {
  claim result == every square, letter in @puzzle.answer { @entries[square] == letter }

  @squares().all(square => @is_restored(square))
}

pub fn Game.squares(self) -> List<Int> { List.filled_by(@entries.size, square => square) }

pub fn Game.is_restored(self, square: Int) -> Bool { @entries[square] == @puzzle.answer[square] }

pub fn Game.unstruck(self, square: Int) -> List<Letter> {
  require 0 <= square < @entries.size
  claim every letter: Letter {
    result.has(letter) == (@puzzle.options[square].has(letter) and not @strikes[square].has(letter))
  }

  @puzzle.options[square].filter(letter => not @strikes[square].has(letter))
}

// Strikes out a lookalike, and takes it out if it's entered. Returns false if it's the last.
pub fn Game.strike(edit self, square: Int, letter: Letter) -> Bool {
  require 0 <= square < @entries.size and @puzzle.options[square].has(letter)
  spec was = old self
  claim result == any other in was.puzzle.options[square] {
    other != letter and not was.strikes[square].has(other)
  }

  claim result or identical(self, was)
  claim @only_marked(square, was)
  claim if result {
    @entries[square] == (if was.entries[square] == letter { none } else { was.entries[square] })
      and every it: Letter {
        @strikes[square].has(it) == (it == letter or was.strikes[square].has(it))
      }
  }

  if @unstruck(square).all(other => other == letter) { return false }
  if @entries[square] == letter { @entries[square] = none }
  if not @strikes[square].has(letter) { @strikes[square].push(letter) }
  true
}

// Brings back any of these letters that are struck out of a square.
pub fn Game.bring_back(edit self, square: Int, wanted: [Letter]) {
  require 0 <= square < @entries.size
  claim @strikes[square] == (old @strikes)[square].filter(letter => not wanted.has(letter))
  claim @only_marked(square, old self) and @entries == old @entries

  @strikes[square] = @strikes[square].filter(letter => not wanted.has(letter))
}

// What's left of some strikes in a square. It goes by what the player sees, and not by the answer.
pub spec fn Game.tidied(self, square: Int, struck: [Letter]) -> List<Letter> {
  options = @puzzle.options[square]
  if every letter in options { struck.has(letter) and @entries[square] != letter } { return [] }
  struck.filter(letter => options.has(letter) and @entries[square] != letter)
}

// Replaces a square's strikes with these, which may be from a save or from before a lift.
// Returns true if they'd have left it no lookalike, and so were all cleared.
pub fn Game.set_strikes(edit self, square: Int, struck: [Letter]) -> ignorable Bool {
  require 0 <= square < @entries.size
  claim @strikes[square] == @tidied(square, struck)
  claim result
    == every letter in @puzzle.options[square] { struck.has(letter) and @entries[square] != letter }

  claim @only_marked(square, old self) and @entries == old @entries

  kept = struck.filter(letter => @puzzle.options[square].has(letter) and @entries[square] != letter)
  would_leave_nothing = @puzzle.options[square].all(letter => kept.has(letter))
  @strikes[square] = if would_leave_nothing { [] } else { kept }
  would_leave_nothing
}

pub fn Game.lifts_left(self) -> Int { lifts_allowed - @lifted.size }

// Whether this is a game of that puzzle, in which only the squares that had a lift show more.
pub spec fn Game.began_as(self, start: Puzzle) -> Bool {
  @puzzle.grid == start.grid
    and @puzzle.answer == start.answer
    and every square, from in start.heights {
      if @lifted.has(square) {
        @puzzle.heights[square] >= from
      } else {
        @puzzle.heights[square] == from
      }
    }
}

// Spends a lift on a square, and tidies its strikes. Returns true if that cleared them, as
// `set_strikes` does. lifts.stet chooses the square and the height.
pub fn Game.lift_at(edit self, square: Int, height: Height) -> ignorable Bool {
  require @lifts_left() > 0 and 0 <= square < @entries.size and height >= @puzzle.heights[square]
  spec was = old self
  claim @lifted == was.lifted + [square] and @entries == was.entries
  claim @puzzle.grid == was.puzzle.grid and @puzzle.answer == was.puzzle.answer
  claim every other, from in was.puzzle.heights {
    @puzzle.heights[other] == if other == square { height } else { from }
  }

  claim every other, struck in was.strikes {
    @strikes[other] == if other == square { @tidied(square, struck) } else { struck }
  }

  claim result == every letter in @puzzle.options[square] { was.strikes[square].has(letter) }

  struck = replace(edit @strikes[square], [])
  @puzzle.raise(square, height)
  @lifted.push(square)
  @set_strikes(square, struck)
}
