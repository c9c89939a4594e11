import ./alphabet { spell }
import ./samples { struck, typed, web_and_box }

test "only the answer solves it" {
  expect typed(web_and_box(), "WEBOX").is_solved()
  expect not typed(web_and_box(), each("WEDOX", "WEBO.", "")).is_solved()
}

test "the last lookalike can't be struck, whether it's right or wrong, and isn't entered" {
  (first, last) = each(("B", Letter('D')), ("D", Letter('B')))
  before = struck(typed(web_and_box(), each("", "..{Char(last)}")), 2, first)
  var game = copy before
  expect not game.strike(2, last) and game == before
}

test "striking an entered letter takes it out, and entering a struck letter brings it back" {
  var game = struck(typed(web_and_box(), "WE"), 1, "L")
  expect game.entries[1] == 'E'
  game = struck(game, 1, "E")
  expect game.entries[1] is none and spell(game.unstruck(1)) == "Z"
  game.enter(1, 'L')
  expect spell(game.unstruck(1)) == "LZ"
}

test "a lift drops the strikes that it makes needless, or all of them if no lookalike is left" {
  (before, after) = each(("CG", "G"), ("GOU", ""), ("S", ""))
  var game = struck(struck(web_and_box(), 3, before), 1, "Z")
  expect game.lift_at(3, 7) == (before == "GOU")
  expect game.strikes.map(it => spell(it)) == ["", "Z", "", after, ""]
}
