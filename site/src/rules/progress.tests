import time
import ./alphabet { letters, spell }
import ./daily
import ./lifts { lift }
import ./samples { game_of, game_on, typed, web_and_box }
import ./word_list { word_of, words }

type Square = Int where 0 <= it < 5
type Move = enter(Square, Letter?) | strike(Square, u8) | lift

test "any game comes back as it was saved" (moves: List<Move>) {
  var game = web_and_box()
  puzzle = copy game.puzzle
  for move in moves {
    match move {
      :enter(square, entry) => game.enter(square, entry)
      :strike(square, nth) => {
        options = game.puzzle.options[square]
        _ = game.strike(square, options[Int(nth) % options.size])
      }
      :lift => _ = lift(edit game)
    }
  }

  expect resume(puzzle, json.try_decode<Progress>(json.encode(progress_of(game)))) == game
}

test "lifts that counted the words come back, whatever is entered after them" {
  var game = game_on(each(:friday, :saturday, :sunday))
  puzzle = copy game.puzzle
  for text in ["", spell(puzzle.answer[..9]), ".........", spell(puzzle.answer)] {
    game = typed(game, text)
    _ = lift(edit game)
    expect resume(puzzle, json.try_decode<Progress>(json.encode(progress_of(game)))) == game
  }
}

test "a save that was edited by hand keeps the parts that make sense" {
  fresh = web_and_box()
  odd = Progress { ..progress_of(fresh), entries: "Wé?XYZ", lifted: [-1, 5, 1, 2, 3, 4] }
  game = resume(fresh.puzzle, odd)
  expect progress_of(game).entries == "W...X" and game.lifted == [1, 2, 3]
}

test "an edited save can't strike an entered letter, a whole square or another family" {
  fresh = web_and_box()
  strikes: List<Text> = ["W", "ZLE", "DB", "é?AcCCG", "", "X"]
  game = resume(fresh.puzzle, Progress { ..progress_of(fresh), entries: ".L", strikes })
  expect game.squares().map(it => spell(game.unstruck(it))) == ["W", "L", "BD", "JOSU", "X"]
  expect progress_of(game).entries == ".L..."
}

test "an edited save's strikes are tidied at the height of its lifts" {
  fresh = web_and_box()
  strikes: List<Text> = ["", "", "", "GOU"]
  odd = Progress { ..progress_of(fresh), lifted: [3], heights: [7], strikes }
  expect resume(fresh.puzzle, odd).is_blank()
}

test "an edited height is kept if a lift could reach it, and raises no other square" {
  (heights, reached): (List<Int>, Int) =
    each(([9], 9), ([10, 10, 10, 10, 10], 10), ([3], 3), ([2], 3), ([11], 7), ([-1], 7), ([], 7))
  fresh = game_of("... ##. ##.", "WEBOX", 3)
  game = resume(fresh.puzzle, Progress { ..progress_of(fresh), lifted: [3], heights })
  expect game.lifted == [3] and game.puzzle.heights.map(it => Int(it)) == [3, 3, 3, reached, 3]
}

// This day's A began at the soles, and now shows its socks to rule out an added word.
test "a lift that's now below its square's extra height stays spent, and shows no more than that" {
  puzzle = daily.puzzle_for(time.Date { year: 2691, month: 7, day: 19 })
  saved = Progress { ..progress_of(Game(puzzle)), lifted: [9], heights: [5] }
  game = resume(puzzle, saved)
  expect puzzle.heights[9] == 6 and game.lifted == [9] and game.puzzle == puzzle
}

test "a lift that's off the grid takes its height with it" {
  fresh = web_and_box()
  odd = Progress { ..progress_of(fresh), lifted: [5, 3], heights: [10, 4] }
  expect resume(fresh.puzzle, odd).puzzle.heights == [1, 1, 1, 4, 2]
}

test "an earlier version's lifts come back as they were, though their squares are now right" {
  earlier = Progress { ..progress_of(typed(web_and_box(), "WEBO.")), lifted: [3, 1, 3] }
  expect resume(web_and_box().puzzle, earlier).puzzle.heights == [1, 3, 1, 8, 2]
}

test "another puzzle's save is ignored" {
  other = Progress { ..progress_of(typed(web_and_box(), "WEB")), fingerprint: "0" }
  expect resume(web_and_box().puzzle, other) == web_and_box()
}

test "a save isn't put on a puzzle that starts the same way" {
  var played = typed(web_and_box(), "WEBOX")
  repeat_lift(edit played, 1, none)
  other = game_of("... ##. ##.", each("WEBEG", "WEBOW"), 1)
  expect resume(other.puzzle, progress_of(played)) == other
}

const largest_answer = word_of("MOPONESMUNCHSNOUTYOGATEN")

// Saved boards have these in them, so another way of working them out would throw those away.
expect fingerprint_of(word_of("WEBOX")) == "04ea5c1d"
expect fingerprint_of(largest_answer) == "960015ea"

test "changing any letter of the largest answer, or swapping any two, gives a new fingerprint" {
  var answers = Set.of([largest_answer])
  for square in 0..largest_answer.size {
    for letter in letters {
      answers.add(largest_answer[..square] + [letter] + largest_answer[square + 1..])
    }

    for other in 0..square {
      var swapped = copy largest_answer
      swapped.swap(square, other)
      answers.add(swapped)
    }
  }

  var fingerprints = Set<Text>()
  for answer in answers { fingerprints.add(fingerprint_of(answer)) }
  expect fingerprints.size == answers.size
}

expect Set.of(words.map(word => fingerprint_of(word))).size == words.size
