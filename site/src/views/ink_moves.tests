// The ink after a move. `stet test --scripts` runs these, by site/test/ink_moves.sh.
import test_tabs { BrowserTab, browser_only, css, wait }
import ../player { answer_of, lift_and_wait, reels, type_keys }
import ./screenshots { Screenshots, flawed_squares, open_enlarged, photograph }

with test_tabs
with Screenshots = process("read_screenshot.mjs")

test "a lift uncovers more ink in its own square, on a phone too" {
  browser_only()
  set_time_limit(5m)
  width = each(1280, 390)
  tab = open_enlarged(:sunday, width: width)
  var tops = List.filled(24, 1)
  for spent, raised in [(20, 5), (7, 6), (0, 7)] {
    lift_and_wait(tab, left: 3 - spent)
    tops[raised.0] = raised.1
    expect flawed_squares(tab, "ink-lifted-{width}", answer_of(:sunday), tops) == []
  }
}

test "the feet still show through a right, a lookalike or a wrong letter" {
  browser_only()
  set_time_limit(2m)
  tab = open_enlarged(:monday)
  type_keys(tab, "BUX")
  wait(1s)
  expect flawed_squares(tab, "ink-typed", answer_of(:monday), List.filled(14, 7)) == []
}

// How much of the thickness of an A's bar is above the mist's edge, from 0 to 1.
fn part_of_bar_in_mist(tab: BrowserTab, square: Str, name: Str) -> F64 {
  picture = photograph(tab, square, name)
  (box, mist) = (tab.bounding_box(css(square)), tab.bounding_box(css("{square} .mist")))

  // The bar is the only ink between the legs, and the pen is 7% of a square thick.
  lower_half = List.filled_by(90, i => 0.5 + F64(i) / 200.0)
  bar = lower_half.filter(down => picture.color(box, 0.5, down).1 < 90)
  expect bar.size >= 10
  F64(bar.count(down => box.y + down * box.height < mist.y + mist.height)) / F64(bar.size)
}

test "A's bar is in the mist at the socks, and below it at the shins" {
  browser_only()
  set_time_limit(2m)
  width = each(1280, 390)
  tab = open_enlarged(:tuesday, width: width)
  type_keys(tab, "A")
  wait(1s)
  expect part_of_bar_in_mist(tab, "#square-0", "bar-socks-{width}") > 0.5
  expect reels(tab)[0] == "AHM"

  tab.visit("/?day=2027-03-01")
  expect part_of_bar_in_mist(tab, "#square-2", "bar-shins-{width}") < 0.25
  expect reels(tab)[2] == "A"
}
