// The ink after a move. `stet test --scripts` runs these, by site/test/ink_moves.sh.
import test_tabs { browser_only, css, wait }
import ../player { monday, type_keys }
import ./screenshots { Screenshots, flawed_squares, open_day }

with test_tabs
with Screenshots = process("read_screenshot.mjs")

const sunday = "MOPONESMUNCHSNOUTYOGATEN"

test "a lift uncovers more ink in its own square, on a phone too" {
  browser_only()
  set_time_limit(5m)
  width = each(1280, 390)
  tab = open_day(7, width: width)
  var tops = List.filled(24, 1)
  for lift in [(20, 5), (7, 6), (12, 5)] {
    tab.click(css(".lift"))
    wait(1s)
    tops[lift.0] = lift.1
    expect flawed_squares(tab, "ink-lifted-{width}", sunday, tops) == []
  }
}

test "the feet still show through a right, a lookalike or a wrong letter" {
  browser_only()
  set_time_limit(2m)
  tab = open_day(1)
  type_keys(tab, "BUX")
  wait(1s)
  expect flawed_squares(tab, "ink-typed", monday, List.filled(14, 7)) == []
}
