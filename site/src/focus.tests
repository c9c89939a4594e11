// Where the focus is, and so what Space and Enter do, after opening a day or pressing a control.
import test_tabs { BrowserTab, css, open_tab, role, wait }
import ./player { answer_of, board, current_word, lifts, open_day, square, squares_with, type_keys }

with test_tabs

fn expect_keys_on_board(tab: BrowserTab) {
  (address, cursor) = (tab.address(), squares_with(tab, "has-cursor"))
  expect tab.is_focused(square(cursor[0]))
  for key in ["space", "enter"] {
    before = squares_with(tab, "in-word")
    tab.press(key)
    after = squares_with(tab, "in-word")
    expect after != before and tab.address() == address
    expect squares_with(tab, "has-cursor") == if key == "space" { cursor } else { [after[0]] }
  }
}

// Between them, these have every link: last Sunday with its cursor moved, and today once it's won.
fn open_start(is_won: Bool) -> BrowserTab {
  tab = open_tab(if is_won { "/" } else { "/?day=2027-02-28" })
  if is_won { type_keys(tab, answer_of(:monday)) } else { tab.click(square(23)) }
  tab
}

fn links(tab: BrowserTab) -> List<Text> {
  in_strip = List.filled_by(9, i => css("nav > a:nth-child({i + 1})"))
  found = (in_strip + [css("header a"), css(".finale a")]).filter(it => tab.count(it) == 1)
  expect found.size == tab.count(css("a"))
  found
}

test "after a click on any link, the keys are on the board" {
  (is_won, nth) = (each(false, true), each(0..10))
  tab = open_start(is_won)
  tab.click(links(tab).get(nth) else return)
  expect_keys_on_board(tab)
}

test "any link that's reached by Tab keeps the focus, unless it has gone" {
  (is_won, nth) = (each(false, true), each(0..10))
  tab = open_start(is_won)
  link = links(tab).get(nth) else return
  while not tab.is_focused(link) {
    tab.press(if link.contains("finale") { "tab" } else { "shift+tab" })
  }

  tab.press("enter")
  if tab.count(link) == 1 { expect tab.is_focused(link) } else { expect_keys_on_board(tab) }
}

type Last = nothing | far_square | near_square | tabbed_button | closed_dialog

test "after Back or Forward, the keys are on the board, whatever was done last" {
  (last, goes_back) = (each(Last.all), each(true, false))
  (first, second) = if goes_back { ("01", "Sunday, Mar 7") } else { ("07", "Monday, Today") }
  tab = open_tab("/?day=2027-03-{first}")
  tab.click(second)
  if not goes_back { tab.back() }

  // Monday has no square 23.
  match last {
    :nothing => {}
    :far_square => tab.click(square(23))
    :near_square => tab.click(square(9))
    :tabbed_button => for _ in 0..3 { tab.press("tab") }
    :closed_dialog => for label in ["How to play", "Close"] { tab.click(label) }
  }

  if goes_back { tab.back() } else { tab.forward() }
  expect tab.name_of(css(".day[aria-current]")) == "Monday, Today"
  expect_keys_on_board(tab)
}

test "a day that opens with its cursor where it was left has the keys there" {
  tab = open_day(:sunday)
  tab.click(square(23))
  tab.click("Monday, Today")
  if each(true, false) { tab.back() } else { tab.click("Sunday, Mar 7") }
  expect squares_with(tab, "has-cursor") == [23]
  expect_keys_on_board(tab)
}

test "Enter moves on after a click on a day, but presses a link that was reached by Tab" {
  tab = open_day(:saturday)
  tab.click("Sunday, Mar 7")
  tab.press("enter")
  expect current_word(tab) == "4 Across" and squares_with(tab, "has-cursor") == [3]

  for _ in 0..8 { tab.press("shift+tab") }
  expect tab.is_focused(role(:link, "Earlier week"))
  for _ in 0..2 { tab.press("enter") }
  expect tab.address() == "/?day=2027-02-21"
}

test "Space turns at once on the day that a win leads on to" {
  tab = open_tab("/")
  type_keys(tab, answer_of(:monday))
  tab.click("Try Tuesday’s socks")
  tab.press("space")
  type_keys(tab, "ADO")
  expect board(tab) == "A..D..O.........."
}

test "Space turns the cursor after a letter is clicked, and the letter stays" {
  tab = open_tab("/")
  tab.click("Row 1, column 2: B")
  tab.press("space")
  expect board(tab) == "B............." and current_word(tab) == "1 Down"
}

fn buttons_of_picker(tab: BrowserTab) -> List<Text> {
  groups =
    [".picker header"] + List.filled_by(tab.count(css(".reel")), i => ".reel:nth-child({i + 1})")
  groups.flat_map(group => {
    List.filled_by(
      tab.count(css("{group} button")),
      i => css("{group} button:nth-of-type({i + 1})"),
    )
  })
}

test "after a click on any of the picker's buttons, Space only turns and Enter only moves on" {
  (key, nth) = (each("space", "enter"), each(0..8))
  tab = open_tab("/")
  buttons = buttons_of_picker(tab)
  expect tab.count(css(".picker button")) == 8
  tab.click(buttons[nth])
  (letters, word) = (board(tab), current_word(tab))
  cursor = squares_with(tab, "has-cursor")
  expect tab.is_focused(square(cursor[0]))

  tab.press(key)
  expect board(tab) == letters and current_word(tab) != word
  expect (squares_with(tab, "has-cursor") == cursor) == (key == "space")
}

test "a letter that's reached by Tab is pressed by Space or Enter, and keeps the focus" {
  tab = open_tab("/")
  for _ in 0..3 { tab.press("tab") }
  tab.press(each("space", "enter"))
  expect board(tab) == "B............." and current_word(tab) == "1 Across"
  expect tab.is_focused("Row 1, column 2: B")
}

test "a click on the letter that wins leaves the focus on the board" {
  tab = open_tab("/")
  type_keys(tab, "BOAWAITABLEYE")
  tab.click("Row 4, column 3: S")
  expect tab.is_visible("The spell is broken") and tab.is_focused(square(13))
}

test "picking a letter doesn't scroll a short window back to the board" {
  set_time_limit(2m)
  tab = open_tab("/")
  tab.resize(660, 300)
  tab.hover("Row 1, column 3: O")
  before = tab.bounding_box(square(1))
  expect before.y + before.height < 0.0
  tab.click("Row 1, column 3: O")
  expect tab.is_focused(square(1)) and tab.bounding_box(square(1)).y + before.height < 0.0
}

test "after a click on Undo or Redo, Space only turns the cursor" {
  tab = open_tab("/")
  type_keys(tab, "BOA")
  for _ in 0..2 { tab.press("ctrl+z") }
  tab.click(each("Undo", "Redo"))
  letters = board(tab)
  tab.press("space")
  expect board(tab) == letters and current_word(tab).ends_with("Down")
}

test "Undo keeps the focus that Tab gave it, until it has nothing to do" {
  tab = open_tab("/")
  type_keys(tab, "BO")
  tab.press_in("Undo", "enter")
  expect tab.is_focused("Undo")
  tab.press("enter")
  expect board(tab) == ".............." and tab.is_focused(square(0))
}

test "a click on Undo when it's off leaves the keys on the board" {
  set_time_limit(2m)
  tab = open_tab("/")
  (row, undo) = (tab.bounding_box(css(".pencil")), tab.bounding_box("Undo"))
  tab.point_at(css(".pencil"), undo.x - row.x + 20.0, undo.y - row.y + 20.0)
  tab.pointer_down()
  tab.pointer_up()
  expect tab.is_focused(square(0))
}

test "a lift that's reached by Tab gives the lifted square the focus, so Enter spends no other" {
  tab = open_day(:friday)
  while not tab.is_focused(css(".lift")) { tab.press("tab") }
  tab.press("enter")
  expect tab.is_focused(square(16)) and lifts(tab) == ["Row 4, column 4: ankles"]
  wait(1s)
  tab.press("enter")
  expect current_word(tab) == "8 Across" and tab.is_enabled("Lift the spell, 2 left")
}

test "a button gets the focus back from its dialog, and Space presses it again" {
  tab = open_day(:friday)
  while not tab.is_focused("Word list") { tab.press("tab") }
  for key in ["enter", "escape"] { tab.press(key) }
  expect tab.is_focused("Word list") and tab.count(css(".pages")) == 0
  tab.press("space")
  expect tab.count(css(".pages")) == 1 and current_word(tab) == "1 Across"
}
