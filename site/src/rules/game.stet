// A puzzle, and what the player has done to it.
import ./alphabet { Letter, letters }
import ./doubt { counted, letters_to_count }
import ./height { Height, full_height }
import ./lookalikes { look_alike }
import ./puzzle { Puzzle }

pub const lifts_allowed = 3

// `entries` has the player's letter for each square, and `strikes` the lookalikes that they've
// ruled out of it. `lifted` has the squares that hints went to.
pub type Game {
  pub readonly puzzle: Puzzle,
  pub readonly entries: List<Letter?>,
  pub readonly strikes: List<List<Letter>>,
  pub readonly lifted: List<Int>,
}
  claim @entries.size == @strikes.size == @puzzle.answer.size
  claim @lifted.size <= 3
  claim every square in @lifted { 0 <= square < @entries.size }
  // Only lookalikes are struck, and an entered letter never is.
  claim every square, struck in @strikes {
    every letter in struck {
      @puzzle.options[square].has(letter) and @entries[square] != letter
    }
  }
  // Every square has a lookalike that isn't struck.
  claim every square, struck in @strikes {
    any letter in @puzzle.options[square] { not struck.has(letter) }
  }

pub fn Game.new(take puzzle: Puzzle) -> Game {
  claim identical(result.puzzle, old puzzle) and result.lifted.is_empty()
  claim result.is_blank()

  size = puzzle.answer.size
  Game { puzzle, entries: List.filled(size, none), strikes: List.filled(size, []), lifted: [] }
}

pub fn Game.is_blank(self) -> Bool {
  claim result == every square, entry in @entries { entry is none and @strikes[square].is_empty() }

  @entries.all(it => it is none) and @strikes.all(it => it.is_empty())
}

// Entering a struck letter brings it back.
pub fn Game.enter(edit self, square: Int, entry: Letter?) {
  require 0 <= square < @entries.size
  claim @entries[square] == entry
  claim @strikes[square] == (old @strikes)[square].filter(letter => entry != letter)
  claim @only_marked(square, old self)
  claim every start: Puzzle {
    if (old self).began_as(start) { @began_as(start) }
  }

  @entries[square] = entry
  @strikes[square] = @strikes[square].filter(letter => entry != letter)
}

// Whether nothing has changed but one square's letter and strikes.
pub spec fn Game.only_marked(self, square: Int, was: Game) -> Bool {
  identical(@puzzle, was.puzzle) and @lifted == was.lifted and every other in 0..@entries.size {
    other == square
      or (@entries[other] == was.entries[other] and @strikes[other] == was.strikes[other])
  }
}

pub fn Game.unstruck(self, square: Int) -> List<Letter> {
  require 0 <= square < @entries.size
  claim every letter: Letter {
    result.has(letter) == (@puzzle.options[square].has(letter) and not @strikes[square].has(letter))
  }

  @puzzle.options[square].filter(letter => not @strikes[square].has(letter))
}

// Strikes out a lookalike, and takes it out if it's entered. Returns false if it's the last.
pub fn Game.strike(edit self, square: Int, letter: Letter) -> Bool {
  require 0 <= square < @entries.size and @puzzle.options[square].has(letter)
  spec was = old self
  claim result == any other in was.puzzle.options[square] {
    other != letter and not was.strikes[square].has(other)
  }

  claim result or identical(self, was)
  claim @only_marked(square, was)
  claim if result {
    @entries[square] == (if was.entries[square] == letter { none } else { was.entries[square] })
      and every it: Letter {
        @strikes[square].has(it) == (it == letter or was.strikes[square].has(it))
      }
  }

  if @unstruck(square).all(other => other == letter) { return false }
  if @entries[square] == letter { @entries[square] = none }
  if not @strikes[square].has(letter) { @strikes[square].push(letter) }
  true
}

// Brings back any of these letters that are struck out of a square.
pub fn Game.bring_back(edit self, square: Int, wanted: [Letter]) {
  require 0 <= square < @entries.size
  claim @strikes[square] == (old @strikes)[square].filter(letter => not wanted.has(letter))
  claim @only_marked(square, old self) and @entries == old @entries

  @strikes[square] = @strikes[square].filter(letter => not wanted.has(letter))
}

// What's left of some strikes in a square. It goes by what the player sees, and not by the answer.
pub spec fn Game.tidied(self, square: Int, struck: [Letter]) -> List<Letter> {
  options = @puzzle.options[square]
  if every letter in options { struck.has(letter) and @entries[square] != letter } { return [] }
  struck.filter(letter => options.has(letter) and @entries[square] != letter)
}

// Replaces a square's strikes with these, which may be from a save or from before a lift.
pub fn Game.set_strikes(edit self, square: Int, struck: [Letter]) {
  require 0 <= square < @entries.size
  claim @strikes[square] == @tidied(square, struck)
  claim @only_marked(square, old self) and @entries == old @entries

  kept = struck.filter(letter => @puzzle.options[square].has(letter) and @entries[square] != letter)
  @strikes[square] = if @has_only(square, kept) { [] } else { kept }
}

// Whether all of a square's lookalikes are among these letters.
pub fn Game.has_only(self, square: Int, among: [Letter]) -> Bool {
  @puzzle.options[square].all(letter => among.has(letter))
}

pub fn Game.rub_out(edit self) {
  claim every square in 0..@entries.size { @entries[square] is none and @strikes[square] == [] }
  claim identical(@puzzle, old @puzzle) and @lifted == old @lifted

  @entries.fill(none)
  @strikes.fill([])
}

pub fn Game.is_solved(self) -> Bool {
  claim result == every square, letter in @puzzle.answer { @entries[square] == letter }

  @squares().all(square => @is_restored(square))
}

pub fn Game.squares(self) -> List<Int> { List.filled_by(@entries.size, square => square) }

pub fn Game.is_restored(self, square: Int) -> Bool { @entries[square] == @puzzle.answer[square] }

pub fn Game.lifts_left(self) -> Int { lifts_allowed - @lifted.size }

// The claims count letters by these, which the code doesn't use.
spec fn Game.doubt(self, square: Int) -> Int { counted(self, square).size }

spec fn halves_wrong_letters(letter: Letter, among: [Letter], to: Height) -> Bool {
  2 * among.count(other => other != letter and look_alike(letter, other, to))
    <= among.count(other => other != letter)
}

// Whether `to` is the first height that rules out at least half of the wrong letters among these.
spec fn is_one_lift(letter: Letter, among: [Letter], from: Height, to: Height) -> Bool {
  from <= to and halves_wrong_letters(letter, among, to) and every lower: Height {
    if from <= lower < to { not halves_wrong_letters(letter, among, lower) }
  }
}

// Lifts the spell on one square, and returns it. Returns none, and spends nothing, if the lifts
// have run out or no square is in doubt.
pub fn Game.lift(edit self) -> Int? {
  spec was = old self
  spec size = was.entries.size
  claim (result is none)
    == (was.lifted.size == 3 or every square in 0..size { was.doubt(square) <= 1 })
  claim if result is none { identical(self, was) }
  claim @entries == was.entries and @puzzle.answer == was.puzzle.answer
  claim every start: Puzzle {
    if was.began_as(start) { @began_as(start) }
  }

  claim @puzzle.grid == was.puzzle.grid

  // A hint goes to the square with the most letters still possible.
  claim if result is some(square) {
    0 <= square < size
      and @lifted == was.lifted + [square]
      and every other in 0..size { was.doubt(other) <= was.doubt(square) }
  }

  // It's never wasted on a letter that's right already, and it leaves the other squares alone.
  claim if result is some(square) {
    was.entries[square] != was.puzzle.answer[square] and every other in 0..size {
      other == square or @puzzle.heights[other] == was.puzzle.heights[other]
    }
  }

  // It always shows more, and stops once it has ruled out half of that square's wrong letters.
  claim if result is some(square) {
    (from, to) = (was.puzzle.heights[square], @puzzle.heights[square])
    from < to and is_one_lift(@puzzle.answer[square], counted(was, square), from, to)
  }

  // The player always learns something from it: the square loses a lookalike that wasn't struck.
  claim if result is some(square) {
    any letter in was.puzzle.options[square] {
      not was.strikes[square].has(letter) and not @puzzle.options[square].has(letter)
    }
  }

  // Its strikes are tidied, and no other square's change.
  claim if result is some(square) {
    every other, struck in was.strikes {
      @strikes[other] == if other == square { @tidied(square, struck) } else { struck }
    }
  }

  // A square is only lifted again if no other that's as doubtful is waiting for its first lift.
  claim if result is some(square) and was.lifted.has(square) {
    every other in 0..size {
      was.doubt(other) < was.doubt(square) or was.lifted.has(other)
    }
  }

  // Any other tie goes to the lift of fewest notches, and then to the first in reading order.
  claim if result is some(square) {
    rise = @puzzle.heights[square] - was.puzzle.heights[square]
    every other, from in was.puzzle.heights {
      is_tied =
        was.doubt(other) == was.doubt(square) and was.lifted.has(other) == was.lifted.has(square)
      its_rise = first_halving(@puzzle.answer[other], counted(was, other), from) - from
      if is_tied { rise < its_rise or (rise == its_rise and square <= other) }
    }
  }

  if @lifts_left() == 0 { return none }
  doubts = letters_to_count(self)
  square = try @most_doubtful_square(doubts)
  if doubts[square].size <= 1 { return none }
  height = @lifted_height(square, doubts[square])
  prove doubts[square][0] != doubts[square][1]
  prove any letter in doubts[square] { not look_alike(@puzzle.answer[square], letter, height) }
  @lift_at(square, height)
  square
}

// How much of a letter shows after some lifts that counted its lookalikes.
spec fn height_after(letter: Letter, from: Height, lifts: Int) -> Height {
  if lifts <= 0 { return from }
  before = height_after(letter, from, lifts - 1)
  first_halving(letter, letters.filter(other => look_alike(letter, other, before)), before)
}

spec fn first_halving(letter: Letter, among: [Letter], from: Height) -> Height {
  decreases full_height - from
  claim every to: Height {
    if is_one_lift(letter, among, from, to) { result == to }
  }

  if from == full_height or halves_wrong_letters(letter, among, from) { return from }
  first_halving(letter, among, from + 1)
}

// How many notches a lift would raise a square by, if it counted these letters.
spec fn Game.rise(self, square: Int, among: [Letter]) -> Int {
  first_halving(@puzzle.answer[square], among, @puzzle.heights[square]) - @puzzle.heights[square]
}

// Whether this is a game of that puzzle, in which only the squares that had a lift show more.
pub spec fn Game.began_as(self, start: Puzzle) -> Bool {
  @puzzle.grid == start.grid
    and @puzzle.answer == start.answer
    and every square, from in start.heights {
      if @lifted.has(square) {
        @puzzle.heights[square] >= from
      } else {
        @puzzle.heights[square] == from
      }
    }
}

// Whether each square shows just what it would if all the lifts had counted lookalikes.
pub spec fn Game.counted_lookalikes(self, start: Puzzle) -> Bool {
  @puzzle.answer == start.answer and every square, letter in start.answer {
    @puzzle.heights[square] == height_after(letter, start.heights[square], @lifted.count_of(square))
  }
}

// Redoes a lift from a saved game, unless it's off the grid or one too many. Its square may have
// been given more height since then, to rule out an added word. If the save has no height for it,
// it counts lookalikes, as lifts did before heights were saved.
pub fn Game.repeat_lift(edit self, square: Int, reached: Height?) {
  spec is_allowed = 0 <= square < old @entries.size and old @lifted.size < 3
  claim @lifted == if is_allowed { old @lifted + [square] } else { old @lifted }
  claim @entries == old @entries
  claim if every struck in old @strikes { struck.is_empty() } {
    every struck in @strikes { struck.is_empty() }
  }

  claim every start: Puzzle {
    if (old self).began_as(start) { @began_as(start) }
  }

  claim every other, was in old @puzzle.heights {
    if other != square or not is_allowed {
      @puzzle.heights[other] == was
    } else if reached is some(height) {
      @puzzle.heights[other] == max(height, was)
    }
  }

  claim every start: Puzzle {
    if reached is none and (old self).counted_lookalikes(start) { @counted_lookalikes(start) }
  }

  if not 0 <= square < @entries.size or @lifts_left() == 0 { return }
  match reached {
    some(height) => @lift_at(square, max(height, @puzzle.heights[square]))
    none => @lift_at(square, @lifted_height(square, @puzzle.options[square]))
  }
}

fn Game.lift_at(edit self, square: Int, height: Height) {
  require @lifts_left() > 0 and 0 <= square < @entries.size and height >= @puzzle.heights[square]
  spec was = old self
  claim @lifted == was.lifted + [square] and @entries == was.entries
  claim @puzzle.grid == was.puzzle.grid and @puzzle.answer == was.puzzle.answer
  claim every other, from in was.puzzle.heights {
    @puzzle.heights[other] == if other == square { height } else { from }
  }

  claim every other, struck in was.strikes {
    @strikes[other] == if other == square { @tidied(square, struck) } else { struck }
  }

  struck = replace(edit @strikes[square], [])
  @puzzle.raise(square, height)
  @lifted.push(square)
  @set_strikes(square, struck)
}

// A tie goes to a square that hasn't been lifted, then to the smallest lift, and then to the first.
fn Game.most_doubtful_square(self, doubts: [List<Letter>]) -> Int? {
  proved require doubts.size == @entries.size
  claim (result is none) == doubts.is_empty()
  claim if result is some(square) {
    0 <= square < doubts.size and every other, among in doubts {
      among.size < doubts[square].size
        or (among.size == doubts[square].size
          and (@lifted.has(square), @rise(square, doubts[square]), square)
            <= (@lifted.has(other), @rise(other, among), other))
    }
  }

  most = try doubts.map(it => it.size).max()
  tied = @squares().filter(square => doubts[square].size == most)
  tied.min_by(square => {
    (@lifted.has(square), @lifted_height(square, doubts[square]) - @puzzle.heights[square], square)
  })
}

// A lift goes just far enough to rule out at least half of the wrong letters among these.
fn Game.lifted_height(self, square: Int, among: [Letter]) -> Height {
  require 0 <= square < @entries.size
  claim is_one_lift(@puzzle.answer[square], among, @puzzle.heights[square], result)
  claim result == @puzzle.heights[square] + @rise(square, among)

  letter = @puzzle.answer[square]
  wrong = among.filter(other => other != letter)
  for height in @puzzle.heights[square]..=full_height {
    if wrong.count(other => look_alike(letter, other, height)) <= wrong.size / 2 { return height }
  }

  panic("a whole letter has no lookalikes")
}
