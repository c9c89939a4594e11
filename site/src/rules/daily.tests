import ./alphabet { Letter, feet, letters, spell }
import ./strokes
import ./word_list { Word, words }

fn january(day: Int) -> time.Date { time.Date.of(2027, 1, day) else panic("there's no such day") }

fn drawing(letter: Letter, height: Height) -> List<Text> {
  feet(letter, height).map(stroke => strokes.path([stroke])).sorted()
}

// A plain model, which compares what's drawn, and goes a word at a time where the solver goes a
// square at a time.
fn count_fillings(puzzle: Puzzle) -> Int {
  alike = List.filled_by(puzzle.answer.size, square => {
    height = puzzle.heights[square]
    shown = drawing(puzzle.answer[square], height)
    letters.filter(letter => drawing(letter, height) == shown)
  })

  var fillings: List<Map<Int, Letter>> = [Map()]
  for slot in puzzle.grid.slots.sorted_by(it => it.number) {
    var next = List<Map<Int, Letter>>()
    for word in words {
      if word.size != slot.squares.size { continue }
      placed = List.filled_by(word.size, i => (slot.squares[i], word[i]))
      if not placed.all(((square, letter)) => alike[square].has(letter)) { continue }
      for filling in fillings {
        var longer = copy filling
        if placed.all(((square, letter)) => (filling.get(square) else letter) == letter) {
          for pair in placed { longer[pair.0] = pair.1 }
          next.push(longer)
        }
      }
    }

    fillings = next
  }

  fillings.size
}

test "a plain count finds one filling on each day of a fortnight" {
  expect count_fillings(puzzle_for(january(each(4..18)))) == 1
}

test "there's a puzzle for dates far in the past and the future" {
  date = time.Date.parse(each("0001-01-01", "1969-12-31", "2028-02-29", "9999-12-31"))
    else panic("it isn't a date")
  expect puzzle_for(date).answer.size >= 14
}

// Nothing proves that the search for a puzzle ends, so this tries every shape with every batch.
test "every day of a year gets a puzzle of its own" {
  set_time_limit(5m)
  dates = january(1).through(time.Date { year: 2028, month: 1, day: 6 })
  expect Set.of(dates.map(date => puzzle_for(date).answer)).size == 53 * 7
}
