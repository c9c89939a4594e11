// Makes the puzzle for a date. It's the same for everyone, since the date is the only seed.
import random
import time
import ./grid { Grid }
import ./height { Height, top_of }
import ./puzzle { Puzzle, cast_spell, options_at, settling_heights }
import ./setter
import ./solver { Filling, fits }
import ./week { weekday_of }
import ./word_list { answer_words, words }

const waist = 8

pub fn puzzle_for(date: time.Date) -> Puzzle {
  claim every height in result.heights { weekday_of(date).showing <= height <= waist }

  // A square only shows extra height to rule out a second answer.
  claim every square, height in result.heights {
    height == weekday_of(date).showing or result.needs_height(square)
  }

  // The next two give way where an added word has to be ruled out, since the answer can't change.
  spec is_excused = has_added_rival(result, weekday_of(date).showing)

  // Even with its extra height, a day shows less on average than the easier day before it.
  spec promised = top_of(weekday_of(date).showing)
  claim is_excused or result.heights.sum(top_of) < (promised + 1) * result.heights.size

  // Enough of its words can't be told from their own feet.
  claim is_excused
    or result.grid.slots.count(slot => result.candidates(slot).size > 1)
      >= weekday_of(date).doubtful

  weekday = weekday_of(date)
  grid = Grid(weekday.shape)
  batch = Int(date.day_number()).floor_div(7).floor_mod(setter.batches)
  bare = List.filled(grid.places.size, weekday.showing)
  var rng = random.new(date.day_number())
  loop {
    // An answer is judged without the added words, or they'd give some dates another one.
    answer = setter.fill(grid, batch, edit rng)
    heights = settling_heights(grid, answer, bare, answer_words)
    if not shows_only_feet(heights, weekday.showing) { continue }
    if count_doubtful(grid, answer, heights) < weekday.doubtful { continue }

    var puzzle =
      cast_spell(grid, answer, heights) else panic("the setter used a word that isn't listed")
    if puzzle.heights.any(height => height > waist) {
      panic("an added word stands like another up to the waist")
    }

    // Doing this before those checks would give some dates another answer, and lose their saves.
    puzzle.lower_toward(weekday.showing)
    return puzzle
  }
}

// Whether a filling with an added word would fit, if no square showed more than this.
spec fn has_added_rival(puzzle: Puzzle, showing: Height) -> Bool {
  options = options_at(puzzle.answer, List.filled(puzzle.answer.size, showing))
  any rival: Filling {
    rival != puzzle.answer
      and fits(rival, puzzle.grid, options, words)
      and not fits(rival, puzzle.grid, options, answer_words)
  }
}

fn shows_only_feet(heights: [Height], showing: Height) -> Bool {
  heights.all(height => height <= waist)
    and heights.sum(top_of) < (top_of(showing) + 1) * heights.size
}

fn count_doubtful(grid: Grid, answer: Filling, heights: [Height]) -> Int {
  options = options_at(answer, heights)
  grid.slots.count(slot => solver.candidates(slot.squares, options, answer_words).size > 1)
}
