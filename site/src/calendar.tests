// However a day is opened, Space and Enter work from the cursor that's shown.
import test_tabs { BrowserTab, css, open_tab }
import ./player { monday, square, squares_with, type_keys }

with test_tabs

fn expect_keys_on_board(tab: BrowserTab) {
  (address, cursor) = (tab.address(), squares_with(tab, "has-cursor"))
  expect tab.is_focused(square(cursor[0]))
  for key in ["space", "enter"] {
    before = squares_with(tab, "in-word")
    tab.press(key)
    after = squares_with(tab, "in-word")
    expect after != before and tab.address() == address
    expect squares_with(tab, "has-cursor") == if key == "space" { cursor } else { [after[0]] }
  }
}

// Between them, these have every link: last Sunday with its cursor moved, and today once it's won.
fn open_start(is_won: Bool) -> BrowserTab {
  tab = open_tab(if is_won { "/" } else { "/?day=2027-02-28" })
  if is_won { type_keys(tab, monday) } else { tab.click(square(23)) }
  tab
}

fn links(tab: BrowserTab) -> List<Text> {
  in_strip = List.filled_by(9, i => css("nav > a:nth-child({i + 1})"))
  found = (in_strip + [css("header a"), css(".finale a")]).filter(it => tab.count(it) == 1)
  expect found.size == tab.count(css("a"))
  found
}

test "after a click on any link, the keys are on the board" {
  (is_won, nth) = (each(false, true), each(0..10))
  tab = open_start(is_won)
  tab.click(links(tab).get(nth) else return)
  expect_keys_on_board(tab)
}

test "any link that's reached by Tab keeps the focus, unless it has gone" {
  (is_won, nth) = (each(false, true), each(0..10))
  tab = open_start(is_won)
  link = links(tab).get(nth) else return
  while not tab.is_focused(link) {
    tab.press(if link.contains("finale") { "tab" } else { "shift+tab" })
  }

  tab.press("enter")
  if tab.count(link) == 1 { expect tab.is_focused(link) } else { expect_keys_on_board(tab) }
}

type Last = nothing | far_square | near_square | tabbed_button | closed_dialog

test "after Back or Forward, the keys are on the board, whatever was done last" {
  (last, goes_back) = (each(Last.all), each(true, false))
  (first, second) = if goes_back { ("01", "Sunday, Mar 7") } else { ("07", "Monday, Today") }
  tab = open_tab("/?day=2027-03-{first}")
  tab.click(second)
  if not goes_back { tab.back() }

  // Monday has no square 23.
  match last {
    :nothing => {}
    :far_square => tab.click(square(23))
    :near_square => tab.click(square(9))
    :tabbed_button => for _ in 0..3 { tab.press("tab") }
    :closed_dialog => for label in ["How to play", "Close"] { tab.click(label) }
  }

  if goes_back { tab.back() } else { tab.forward() }
  expect tab.name_of(css(".day[aria-current]")) == "Monday, Today"
  expect_keys_on_board(tab)
}

test "a day that opens with its cursor where it was left has the keys there" {
  tab = open_tab("/?day=2027-03-07")
  tab.click(square(23))
  tab.click("Monday, Today")
  if each(true, false) { tab.back() } else { tab.click("Sunday, Mar 7") }
  expect squares_with(tab, "has-cursor") == [23]
  expect_keys_on_board(tab)
}

// The last three leave Saturday's cursor where it is, and Delete changes nothing at all.
test "a day keeps its cursor while another is only looked at, and loses it to any press there" {
  tab = open_tab("/?day=2027-03-07")
  tab.click(square(23))
  for day in ["Saturday, Mar 6", "Sunday, Mar 7"] { tab.click(day) }
  expect squares_with(tab, "has-cursor") == [23]

  tab.click("Saturday, Mar 6")
  tab.press(each("enter", "left", ".", "delete"))
  tab.click("Sunday, Mar 7")
  expect squares_with(tab, "has-cursor") == [0] and tab.is_focused(square(0))
  expect tab.texts(css(".picker h2")) == ["1 Across"]
}
