import ./alphabet { spell }
import ./word_list { word_of }

fn cast(picture: Str, answer: Str, showing: Height) -> Puzzle {
  cast_spell(Grid(picture), word_of(answer), List.filled(answer.size, showing))
    else panic("it isn't a crossword")
}

fn heights_of(puzzle: Puzzle) -> List<Int> { puzzle.heights.map(it => Int(it)) }

test "a word that no other stands like shows nothing extra" {
  expect heights_of(cast(".....", "VIVID", 1)) == [1, 1, 1, 1, 1]
}

test "WAX has to show enough of its X to rule out WAR, and no more" {
  expect heights_of(cast("...", "WAX", 1)) == [1, 1, 2]
}

test "a crossing can make the extra height unnecessary" {
  // WEB could be WED, until it's crossed by BEG, since DEG isn't a word.
  expect heights_of(cast("...", "WEB", 7)) == [7, 7, 8]
  puzzle = cast("... ##. ##.", "WEBEG", 7)
  expect heights_of(puzzle) == [7, 7, 7, 7, 7]
  expect puzzle.candidates(puzzle.grid.slots[0]).map(it => spell(it)) == ["WEB", "WED"]
}

test "an answer that isn't made of listed words is refused" {
  answer = word_of(each("WEX", "WEBS", ""))
  expect cast_spell(Grid("..."), answer, List.filled(answer.size, Height(3))) is none
}

test "raising a square narrows its options" {
  var puzzle = cast("...", "WAX", 1)
  puzzle.raise(1, 6)
  expect puzzle.options.map(it => spell(it)) == ["W", "AHM", "X"]
}
