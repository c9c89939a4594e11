import time
import ./daily
import ./alphabet { spell }
import ./samples { game_of, typed, web_and_box }

fn options_of(game: Game) -> Text { game.puzzle.options.map(it => spell(it)).join(" ") }

test "each lift goes to the most doubtful square, and a fourth is refused" {
  var game = web_and_box()
  expect options_of(game) == "W ELZ BD CGJOSU X"
  expect game.lift() == 3
  expect options_of(game) == "W ELZ BD GOU X"
  expect game.puzzle.heights[3] == 7

  // Two squares have three letters now, and the E hasn't been lifted yet.
  expect game.lift() == 1
  expect game.lift() == 3
  expect options_of(game) == "W EL BD OU X"
  expect game.lift() is none
}

test "a lift passes over a right letter, but not over a wrong one" {
  var right = typed(web_and_box(), "...O."), wrong = typed(web_and_box(), "...U.")
  expect right.lift() == 1
  expect wrong.lift() == 3
}

test "a tie goes to the smaller lift, and I and T need the whole letter" {
  // The I and the E each need one notch, but the I has more lookalikes.
  var game = game_of(".....", "VIXEN", 7)
  expect game.lift() == 1
  expect options_of(game) == "V IT X EL N"
  expect game.lift() == 3
  expect game.lift() == 1
  expect game.puzzle.heights == [7, 10, 7, 8, 7]

  // Neither has been lifted, and the E loses the Z two notches up, long before the I loses the Y.
  var soles = typed(game_of(".....", "VIXEN", 1), "V.X.N")
  expect soles.lift() == 3
}

test "no lift is spent if the feet already settle every square that's left" {
  var game = typed(web_and_box(), ".EBO.")
  expect game.lift() is none
  expect game.lifts_left() == 3
}

test "only the answer solves it" {
  expect typed(web_and_box(), "WEBOX").is_solved()
  expect not typed(web_and_box(), each("WEDOX", "WEBO.", "")).is_solved()
}

test "every lift rules out at least half of a square's wrong letters" {
  date = time.Date.of(2027, 1, each(4..=10)) else panic("there's no such day")
  var game = Game(daily.puzzle_for(date))
  for _ in 0..3 {
    wrong_before = game.puzzle.options.map(it => it.size - 1)
    square = game.lift() else panic("the lift was refused")
    expect 2 * (game.puzzle.options[square].size - 1) <= wrong_before[square]
    expect wrong_before[square] == wrong_before.max()
  }
}
