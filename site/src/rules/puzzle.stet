// A crossword under the spell. Every Puzzle has exactly one filling that fits what shows.
import ./alphabet { Letter }
import ./grid { Grid, Slot }
import ./height { Height, full_height, top_of }
import ./lookalikes { look_alike, lookalikes_of }
import ./solver { Filling, fits, reads }
import ./word_list { Word, words }

// Each list has one item for each square. A square's options are the letters that it could be
// taken for.
pub type Puzzle {
  pub readonly grid: Grid,
  pub readonly answer: Filling,
  pub readonly heights: List<Height>,
  pub readonly options: List<List<Letter>>,
}
  claim @grid.places.size == @answer.size == @heights.size == @options.size
  claim every square, letter in @answer {
    @options[square] == lookalikes_of(letter, @heights[square])
  }
  claim fits(@answer, @grid, @options, words)
  claim is_only_fit(@answer, @grid, @options, words)

pub spec fn is_only_fit(
  answer: [Letter],
  grid: Grid,
  options: [List<Letter>],
  among: [Word],
) -> Bool {
  every filling: Filling {
    if fits(filling, grid, options, among) { filling == answer }
  }
}

// Whether a second filling would fit if this square showed one notch less.
pub spec fn Puzzle.needs_height(self, square: Int) -> Bool {
  @heights[square] > 1 and any rival: Filling {
    rival != @answer and is_crossword(rival, @grid) and every other, height in @heights {
      look_alike(@answer[other], rival[other], if other == square { height - 1 } else { height })
    }
  }
}

// Hides the answer above these heights, and then reveals extra until no other filling fits.
// Returns none if the answer isn't a crossword of listed words.
pub fn cast_spell(grid: Grid, answer: Filling, from: [Height]) -> Puzzle? {
  require from.size == answer.size
  claim (result is not none) == is_crossword(answer, grid)
  claim if result is some(puzzle) {
    puzzle.grid == grid
      and puzzle.answer == answer
      and every square, it in puzzle.heights { it >= from[square] }
  }

  // Nothing extra is revealed if there was no doubt to settle.
  claim if result is some(puzzle) and is_only_fit(answer, grid, options_at(answer, from), words) {
    puzzle.heights == from
  }

  if not is_crossword(answer, grid) { return none }
  heights = settling_heights(grid, answer, from, words)
  Puzzle { grid, answer, heights, options: options_at(answer, heights) }
}

// Raises squares from these heights until no other filling of these words fits.
pub fn settling_heights(
  grid: Grid,
  answer: Filling,
  from: [Height],
  among: [Word],
) -> List<Height> {
  require from.size == answer.size == grid.places.size
  claim result.size == from.size and every square, it in result { it >= from[square] }
  claim is_only_fit(answer, grid, options_at(answer, result), among)
  claim if is_only_fit(answer, grid, options_at(answer, from), among) { result == from }

  var heights: List<Height> = from
  var options = options_at(answer, from)
  while solver.find_rival(answer, grid, options, among) is some(rival) {
    square = easiest_to_tell(answer, rival)
    heights[square] = telling_height(answer[square], rival[square], heights[square])
    options[square] = lookalikes_of(answer[square], heights[square])
  }

  heights
}

pub fn is_crossword(filling: [Letter], grid: Grid) -> Bool {
  claim result
    == (filling.size == grid.places.size and every slot in grid.slots {
      any word in words { reads(filling, slot.squares, word) }
    })

  filling.size == grid.places.size
    and grid.slots.all(slot => words.has(slot.squares.map(square => filling[square])))
}

pub fn options_at(answer: [Letter], heights: [Height]) -> List<List<Letter>> {
  require heights.size == answer.size

  List.filled_by(answer.size, square => lookalikes_of(answer[square], heights[square]))
}

// Of the squares where two fillings differ, the one whose letters part nearest the ground.
fn easiest_to_tell(answer: [Letter], rival: [Letter]) -> Int {
  differing = List.filled_by(answer.size, it => it).filter(it => answer[it] != rival[it])
  differing.min_by(it => telling_height(answer[it], rival[it], 1)) else panic("they don't differ")
}

fn telling_height(a: Letter, b: Letter, from: Height) -> Height {
  claim result >= from

  for height in from..full_height {
    if not look_alike(a, b, height) { return height }
  }

  full_height
}

// A square that was raised for one rival may rule out an earlier one too. This takes back the
// height that's no longer needed.
pub fn Puzzle.lower_toward(edit self, showing: Height) {
  require @heights.all(height => height >= showing)
  claim @grid == old @grid and @answer == old @answer
  claim every square, height in @heights { showing <= height <= (old @heights)[square] }
  claim every square, height in @heights { height == showing or @needs_height(square) }
  claim @heights.sum(top_of) <= (old @heights).sum(top_of)
  claim every slot in @grid.slots { @candidates(slot).size >= (old self).candidates(slot).size }

  for square in 0..@answer.size {
    invariant every done in 0..square { @heights[done] == showing or @needs_height(done) }

    while @heights[square] > showing {
      invariant every done in 0..square { @heights[done] == showing or @needs_height(done) }

      if not @lower(square) { break }
    }
  }

  prove every square, letter in @answer {
    every other: Letter {
      if look_alike(letter, other, (old @heights)[square]) {
        look_alike(letter, other, @heights[square])
      }
    }
  }

  prove every square, letters in old @options {
    every letter in letters { @options[square].has(letter) }
  }

  prove every slot in @grid.slots {
    @candidates(slot).size >= (old self).candidates(slot).size
  } by {
    solver.candidates_grow(slot.squares, old @options, @options, words)
  }
}

// Hides one more notch of a square. Returns false, and leaves it, if a second filling would fit.
fn Puzzle.lower(edit self, square: Int) -> Bool {
  require 0 <= square < @heights.size and @heights[square] > 1
  claim @grid == old @grid and @answer == old @answer
  claim every other, was in old @heights {
    @heights[other] == if result and other == square { was - 1 } else { was }
  }

  claim result or @needs_height(square)
  claim every other in 0..@heights.size {
    if (old self).needs_height(other) { @needs_height(other) }
  }

  var options = copy @options
  options[square] = lookalikes_of(@answer[square], @heights[square] - 1)
  if solver.find_rival(@answer, @grid, options, words) is not none { return false }
  @heights[square] -= 1
  @options = options
  true
}

pub fn Puzzle.raise(edit self, square: Int, height: Height) {
  require 0 <= square < @heights.size and height >= @heights[square]
  claim @grid == old @grid and @answer == old @answer
  claim every other, was in old @heights {
    @heights[other] == if other == square { height } else { was }
  }

  @heights[square] = height
  @options[square] = lookalikes_of(@answer[square], height)
}

// The listed words that have the right feet for a slot, whatever crosses it.
pub fn Puzzle.candidates(self, slot: Slot) -> List<Word> {
  solver.candidates(slot.squares, @options, words)
}
