// Makes the puzzle for a date. It's the same for everyone, since the date is the only seed.
import random
import time
import ./grid { Grid }
import ./height { Height, top_of }
import ./puzzle { Puzzle, cast_spell }
import ./setter
import ./week { weekday_of }

const waist = 8

pub fn puzzle_for(date: time.Date) -> Puzzle {
  // Even with its extra height, a day shows less on average than the easier day before it.
  spec promised = top_of(weekday_of(date).showing)
  claim every height in result.heights { weekday_of(date).showing <= height <= waist }
  claim result.heights.sum(top_of) < (promised + 1) * result.heights.size

  // A square only shows extra height to rule out a second answer.
  claim every square, height in result.heights {
    height == weekday_of(date).showing or result.needs_height(square)
  }

  // Enough of its words can't be told from their own feet.
  claim result.grid.slots.count(slot => result.candidates(slot).size > 1)
    >= weekday_of(date).doubtful

  weekday = weekday_of(date)
  grid = Grid(weekday.shape)
  batch = Int(date.day_number()).floor_div(7).floor_mod(setter.batches)
  var rng = random.new(date.day_number())
  loop {
    var puzzle = cast_spell(grid, setter.fill(grid, batch, edit rng), weekday.showing)
      else panic("the setter used a word that isn't listed")
    if not shows_only_feet(puzzle.heights, weekday.showing) { continue }
    if count_doubtful(puzzle) < weekday.doubtful { continue }

    // Doing this before those checks would give some dates another answer, and lose their saves.
    puzzle.lower_toward(weekday.showing)
    return puzzle
  }
}

fn shows_only_feet(heights: [Height], showing: Height) -> Bool {
  heights.all(height => height <= waist)
    and heights.sum(top_of) < (top_of(showing) + 1) * heights.size
}

fn count_doubtful(puzzle: Puzzle) -> Int {
  puzzle.grid.slots.count(slot => puzzle.candidates(slot).size > 1)
}
