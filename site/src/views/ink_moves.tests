// The ink after a move. `stet test --scripts` runs these, by site/test/ink_moves.sh.
import test_tabs { BrowserTab, browser_only, css, wait }
import ../player { monday, reels, type_keys }
import ./screenshots { Screenshots, flawed_squares, open_day, photograph }

with test_tabs
with Screenshots = process("read_screenshot.mjs")

const sunday = "MOPONESMUNCHSNOUTYOGATEN"

test "a lift uncovers more ink in its own square, on a phone too" {
  browser_only()
  set_time_limit(5m)
  width = each(1280, 390)
  tab = open_day(7, width: width)
  var tops = List.filled(24, 1)
  for lift in [(20, 5), (7, 6), (0, 7)] {
    tab.click(css(".lift"))
    wait(1s)
    tops[lift.0] = lift.1
    expect flawed_squares(tab, "ink-lifted-{width}", sunday, tops) == []
  }
}

test "the feet still show through a right, a lookalike or a wrong letter" {
  browser_only()
  set_time_limit(2m)
  tab = open_day(1)
  type_keys(tab, "BUX")
  wait(1s)
  expect flawed_squares(tab, "ink-typed", monday, List.filled(14, 7)) == []
}

// How much of the thickness of an A's bar is above the mist's edge, from 0 to 1.
fn part_of_bar_in_mist(tab: BrowserTab, square: Str, name: Str) -> F64 {
  picture = photograph(tab, square, name)
  (box, mist) = (tab.bounding_box(css(square)), tab.bounding_box(css("{square} .mist")))

  // The bar is the only ink between the legs, and the pen is 7% of a square thick.
  lower_half = List.filled_by(90, i => 0.5 + F64(i) / 200.0)
  bar = lower_half.filter(down => picture.color(box, 0.5, down).1 < 90)
  expect bar.size >= 10
  F64(bar.count(down => box.y + down * box.height < mist.y + mist.height)) / F64(bar.size)
}

test "A's bar is in the mist at the socks, and below it at the shins" {
  browser_only()
  set_time_limit(2m)
  width = each(1280, 390)
  tab = open_day(2, width: width)
  type_keys(tab, "A")
  wait(1s)
  expect part_of_bar_in_mist(tab, "#square-0", "bar-socks-{width}") > 0.5
  expect reels(tab)[0] == "AHM"

  tab.visit("/?day=2027-03-01")
  expect part_of_bar_in_mist(tab, "#square-2", "bar-shins-{width}") < 0.25
  expect reels(tab)[2] == "A"
}
