// Makes the puzzle for a date. It's the same for everyone, since the date is the only seed.
// There are three steps: choose an answer without the added words, raise squares to rule those out,
// and take back any height that's no longer needed.
import random
import time
import ./alphabet { Letter }
import ./grid { Grid }
import ./height { Height, top_of, waist }
import ./lookalikes { look_alike, lookalikes_of }
import ./puzzle { Puzzle, cast_spell, is_only_fit, options_at, settling_heights }
import ./setter
import ./solver { Filling, fits, picks_from }
import ./week { Weekday, weekday_of }
import ./word_list { Word, answer_words, words }

pub fn puzzle_for(date: time.Date) -> Puzzle {
  claim every height in result.heights { weekday_of(date).showing <= height <= waist }

  // A square only shows extra height to rule out a second answer.
  claim every square, height in result.heights {
    height == weekday_of(date).showing or result.needs_height(square)
  }

  // The next two give way where an added word has to be ruled out, since the answer can't change.
  spec is_excused = has_added_rival(result.answer, result.grid, weekday_of(date).showing)

  // Even with its extra height, a day shows less on average than the easier day before it.
  spec promised = top_of(weekday_of(date).showing)
  claim is_excused or result.heights.sum(top_of) < (promised + 1) * result.heights.size

  // Enough of its words can't be told from their own feet.
  claim is_excused
    or result.grid.slots.count(slot => result.candidates(slot).size > 1)
      >= weekday_of(date).doubtful

  weekday = weekday_of(date)
  grid = Grid(weekday.shape)
  (answer, heights) = choose_answer(date, grid)
  var puzzle = rule_out_added_words(grid, answer, heights, weekday)

  // Doing this before the answer is chosen would give some dates another, and lose their saves.
  puzzle.lower_toward(weekday.showing)
  puzzle
}

// Returns a date's answer, and heights that settle it within the day's limits. This leaves out the
// added words, or they'd give some dates another answer.
fn choose_answer(date: time.Date, grid: Grid) -> (Filling, List<Height>) {
  claim result.0.size == result.1.size == grid.places.size
  claim is_only_fit(result.0, grid, options_at(result.0, result.1), answer_words())
  claim every height in result.1 { weekday_of(date).showing <= height <= waist }
  claim result.1.sum(top_of) < (top_of(weekday_of(date).showing) + 1) * result.1.size
  claim count_doubtful(grid, result.0, result.1, answer_words()) >= weekday_of(date).doubtful

  weekday = weekday_of(date)
  batch = Int(date.day_number()).floor_div(7).floor_mod(setter.batches)
  bare = List.filled(grid.places.size, weekday.showing)
  among = answer_words()
  var rng = random.new(date.day_number())
  loop {
    answer = setter.fill(grid, among, batch, edit rng)
    heights = settling_heights(grid, answer, bare, among)
    if passes_waist(heights) or not is_lower_than_easier_day(heights, weekday.showing) { continue }
    if count_doubtful(grid, answer, heights, among) >= weekday.doubtful { return (answer, heights) }
  }
}

fn passes_waist(heights: [Height]) -> Bool { heights.any(height => height > waist) }

// Whether less shows on average than on the day before, which starts one unit higher.
fn is_lower_than_easier_day(heights: [Height], showing: Height) -> Bool {
  heights.sum(top_of) < (top_of(showing) + 1) * heights.size
}

// How many of an answer's words have the same feet as another among these.
fn count_doubtful(grid: Grid, answer: Filling, heights: [Height], among: [Word]) -> Int {
  options = options_at(answer, heights)
  grid.slots.count(slot => solver.candidates(slot.squares, options, among).size > 1)
}

// Raises squares until no other filling fits, now that the added words count too. On all but about
// one date a year, there's nothing to raise.
fn rule_out_added_words(
  grid: Grid,
  answer: Filling,
  heights: List<Height>,
  weekday: Weekday,
) -> Puzzle {
  proved require answer.size == heights.size == grid.places.size
  proved require is_only_fit(answer, grid, options_at(answer, heights), answer_words())
  proved require every height in heights { height >= weekday.showing }
  proved require count_doubtful(grid, answer, heights, answer_words()) >= weekday.doubtful
  claim result.grid == grid and result.answer == answer
  claim every height in result.heights { weekday.showing <= height <= waist }
  claim has_added_rival(answer, grid, weekday.showing)
    or (result.heights == heights
      and grid.slots.count(slot => result.candidates(slot).size > 1) >= weekday.doubtful)

  puzzle = cast_spell(grid, answer, heights) else panic("the setter used a word that isn't listed")
  if passes_waist(puzzle.heights) { panic("an added word stands like another up to the waist") }

  proof only_added_words_raise(answer, grid, heights, weekday.showing)
  prove if puzzle.heights == heights { puzzle.options == options_at(answer, heights) }

  // More words leave no fewer in doubt.
  prove every slot in grid.slots {
    puzzle.candidates(slot).size
      >= solver.candidates(slot.squares, puzzle.options, answer_words()).size
  }

  puzzle
}

// Whether a second filling with an added word in it would fit, if no square showed more than this.
spec fn has_added_rival(answer: Filling, grid: Grid, showing: Height) -> Bool {
  options = answer.map(letter => lookalikes_of(letter, showing))
  any rival: Filling {
    rival != answer
      and fits(rival, grid, options, words)
      and not fits(rival, grid, options, answer_words())
  }
}

proof fn only_added_words_raise(answer: Filling, grid: Grid, heights: [Height], showing: Height) {
  require heights.size == answer.size and every height in heights { height >= showing }
  require is_only_fit(answer, grid, options_at(answer, heights), answer_words())
  claim has_added_rival(answer, grid, showing)
    or is_only_fit(answer, grid, options_at(answer, heights), words)

  // Whatever fits at these heights fits when less shows.
  bare = answer.map(letter => lookalikes_of(letter, showing))
  options = options_at(answer, heights)
  prove every square, letter in answer {
    every other: Letter {
      if look_alike(letter, other, heights[square]) { look_alike(letter, other, showing) }
    }
  }

  prove every rival: Filling {
    if picks_from(rival, options) { picks_from(rival, bare) }
  }
}
