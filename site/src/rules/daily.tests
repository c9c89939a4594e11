import codec
import sha256
import ./alphabet { Letter, feet, letters, spell }
import ./strokes

fn january(day: Int) -> time.Date { time.Date.of(2027, 1, day) else panic("there's no such day") }

fn drawing(letter: Letter, height: Height) -> List<Text> {
  feet(letter, height).map(stroke => strokes.path([stroke])).sorted()
}

// For each square, the letters that would be drawn just as its own is.
fn drawn_alike(puzzle: Puzzle) -> List<List<Letter>> {
  List.filled_by(puzzle.answer.size, square => {
    height = puzzle.heights[square]
    shown = drawing(puzzle.answer[square], height)
    letters.filter(letter => drawing(letter, height) == shown)
  })
}

// A plain model, which compares what's drawn, and goes a word at a time where the solver goes a
// square at a time.
fn count_fillings(puzzle: Puzzle) -> Int {
  alike = drawn_alike(puzzle)
  var fillings: List<Map<Int, Letter>> = [Map()]
  for slot in puzzle.grid.slots.sorted_by(it => it.number) {
    var next = List<Map<Int, Letter>>()
    for word in words {
      if word.size != slot.squares.size { continue }
      placed = List.filled_by(word.size, i => (slot.squares[i], word[i]))
      if not placed.all(((square, letter)) => alike[square].has(letter)) { continue }
      for filling in fillings {
        var longer = copy filling
        if placed.all(((square, letter)) => (filling.get(square) else letter) == letter) {
          for pair in placed { longer[pair.0] = pair.1 }
          next.push(longer)
        }
      }
    }

    fillings = next
  }

  fillings.size
}

test "a plain count finds one filling on each day of a fortnight" {
  expect count_fillings(puzzle_for(january(each(4..18)))) == 1
}

fn count_needing_crossings(puzzle: Puzzle) -> Int {
  alike = drawn_alike(puzzle)
  puzzle.grid.slots.count(slot => {
    var fitting = words.filter(word => word.size == slot.squares.size)
    for i, square in slot.squares { fitting.retain(word => alike[square].has(word[i])) }
    fitting.size > 1
  })
}

test "three words need their crossings on a Monday, and one more on each later day" {
  set_time_limit(2m)
  (monday, offset) = (each(4, 11, 18, 25), each(0..7))
  expect count_needing_crossings(puzzle_for(january(monday + offset))) >= 3 + offset
}

// The answer's rows, and then each square's height.
fn written(puzzle: Puzzle, heights: [Height]) -> Text {
  var rows: List<List<Text>> = List.filled(puzzle.grid.side, List.filled(puzzle.grid.side, "#"))
  for square, place in puzzle.grid.places {
    rows[place.row][place.column] = spell([puzzle.answer[square]])
  }

  "{rows.map(row => row.join("")).join(" ")} {heights.map(it => "{it}").join("")}"
}

fn puzzle_of(date: Str) -> Puzzle {
  puzzle_for(time.Date.parse(date) else panic("it isn't a date"))
}

fn puzzle_on(date: Str) -> Text {
  puzzle = puzzle_of(date)
  written(puzzle, puzzle.heights)
}

// People have played and saved these puzzles. If either of the next two tests fails, the change has
// given a date another puzzle, and would throw away its saved boards.
test puzzle_on {
  "2027-03-01" => "#BOA WAIT ABLE YES# 77777777777777"
  "2027-03-02" => "AMP## DOE## OWNER ##ARE ##LAD 66666666666666666"
  "2027-03-03" => "##CAB #BORE TRUCE AIRS# NET## 5555555555555555555"
  "2027-03-04" => "ORB## AURA# FLAME #EVEN #SEND 44444444444444444444"
  "2027-03-05" => "#CAMP #ALOE SNOOP HOUR# ENDS# 333333333333333333333"
  "2027-03-06" => "###MAP ##MULL ##ONLY CHIC## RUSH## YET### 2228222222222222222222"
  "2027-03-07" => "MOP### ONES## MUNCH# #SNOUT ##YOGA ###TEN 111111111111111111111111"
  "0001-01-01" => "#YES MEAL EASY THE# 77777777777777"
  "1969-12-31" => "##PLY #FREE GUEST USES# MEN## 5555555555555555555"
  "2028-02-29" => "HAS## EGO## ROUND ##PEA ##STY 66666666666666666"
  "9999-12-31" => "#PLUS #LARK TANGY ONCE# NEED# 333333333333333333333"
}

// On these dates an added word makes a second filling, so they show more than they first did.
const unsettled: List<(Text, Text)> = [
  ("2026-11-16", "#YAK HOLE UGLY MAY# 77787777777877"),
  ("2027-03-08", "#BOA FUND ARCS DYE# 77777777777877"),
  ("2027-04-28", "##LAY #MEME HOMES UPON# MEN## 5555555555555555855"),
  ("2027-12-26", "CAP### ORES## PEAKS# #AREAS ##LIFE ###NET 511111111111111111111111"),
  ("2028-12-20", "##WHY #TREE FAIRS ACNE# DOG## 5555555855555555855"),
  ("2029-01-13", "###FAR ##LILY ##AXLE CAGE## OWED## PER### 2222222222252522222222"),
  ("2032-05-03", "#FAD RUBY ISLE BEE# 77877777777777"),
  ("2032-11-19", "#ARCS #MAUL HURRY USES# MERE# 333333333333333338333"),
  ("2035-12-22", "###FAD ##DATA ##ICED PORT## RUGS## ORE### 8282222222222222222222"),
]

// Nothing proves that the search for a puzzle ends, so this tries every shape with every batch.
test "every day of a year gets a puzzle of its own, and the one that it has always had" {
  set_time_limit(5m)
  dates = january(1).through(time.Date { year: 2028, month: 1, day: 6 })
  puzzles = dates.map(puzzle_for)
  expect Set.of(puzzles.map(it => it.answer)).size == 53 * 7

  // The record is from before the added words, when its unsettled dates had no extra height.
  var year = List<Text>()
  for i, date in dates {
    bare = List.filled(puzzles[i].heights.size, weekday_of(date).showing)
    is_unsettled = unsettled.any(it => it.0 == "{date}")
    year.push(written(puzzles[i], if is_unsettled { bare } else { puzzles[i].heights }))
  }

  expect codec.hex(sha256.sha256(year.join("\n")))
    == "410101dde14201256477ec7353d3f8a27446e67ad75b3ff8033efe594b4887d8"
}

// Both of the other fillings have DOT for BOY, so once its B shows, the D of DILL needn't.
test "a square shows nothing extra if another's extra height has settled its doubt" {
  expect puzzle_on("2029-09-24") == "#SPA DILL ALOE BOY# 77777777777877"
}

test "a square that needs some of its extra height keeps just that much" {
  expect puzzle_on("2062-11-17") == "#BEEP #RATE RIGHT IDLE# BEER# 333333335333333338333"
}

// An earlier try for this date was thrown away, but would have passed with less extra height.
test "taking height back doesn't change which answer a date gets" {
  expect puzzle_on("2036-02-18").starts_with("#HIS MIST ONLY ODE#")
}

test "a plain count finds one filling on days when an added word would have made a second" {
  date = each("2026-11-16", "2027-03-08", "2027-04-28", "2027-12-26", "2024-09-05")
  expect count_fillings(puzzle_of(date)) == 1
}

test "the dates from 2026 to 2035 that an added word unsettles keep their answers and heights" {
  (date, puzzle) = each(unsettled)
  expect puzzle_on(date) == puzzle
}

// The claims excuse a date that an added word unsettles. This excuses none, and tries every date,
// since the next word to be added will unsettle others.
test "no date from 2026 to 2035 is past its limit on height, or on words that need their crossings" {
  set_time_limit(5m)
  year = each(2026..=2035)
  for date in time.Date { year, month: 1, day: 1 }.through(time.Date { year, month: 12, day: 31 }) {
    (puzzle, since_monday) = (puzzle_for(date), date.weekday() - 1)

    // Monday shows 7 units of each letter, and each later day one fewer.
    is_too_high = puzzle.heights.sum(top_of) >= (8 - since_monday) * puzzle.heights.size
    is_too_plain = count_needing_crossings(puzzle) < 3 + since_monday
    expect ("{date}", is_too_high, is_too_plain) == ("{date}", false, false)
  }
}

// No heights at all would give these two a single filling within their day's limits.
test "a date keeps its answer, though ruling out an added word leaves too few words in doubt" {
  expect puzzle_on("2016-01-06") == "##EBB #TALE FATED AXED# DIN## 5555555555555555855"
  expect count_needing_crossings(puzzle_of("2016-01-06")) == 4
}

test "a date keeps its answer, though ruling out an added word shows too much on average" {
  expect puzzle_on("2579-04-03")
    == "###FAD ##AIRY ##FLEE MATE## AGED## NOR### 8282222222262222222222"
}
