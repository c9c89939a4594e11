// Which day is open, and what each day keeps.
import test_tabs { css, open_blank_tab, open_tab, wait }
import ./player { answer_of, board, current_word, lift, open_day, square, squares_with, type_keys }

with test_tabs

test "any address opens a puzzle" {
  tab = open_tab("/?day={each("soon", "2027-02-30", "0000-01-01", "0001-01-01", "9999-12-31")}")
  expect tab.count(css(".square")) >= 14 and tab.count(css(".day[aria-current]")) == 1
}

test "today is the player's own date, and a date's puzzle is the same everywhere" {
  (zone, day) = each(("Pacific/Honolulu", "Sunday"), ("Pacific/Kiritimati", "Monday"))
  tab = open_blank_tab()
  tab.set_time_zone(zone)
  tab.visit("/")
  expect tab.name_of(css(".day[aria-current]")) == "{day}, Today"

  tab.visit("/?day=2027-03-01")
  type_keys(tab, answer_of(:monday))
  expect tab.is_visible("The spell is broken")
}

test "midnight moves today, but leaves the puzzle open" {
  tab = open_tab("/")
  type_keys(tab, "BOA")
  wait(16h)
  expect tab.is_visible("Tuesday, Today") and board(tab) == "BOA..........."
}

test "each day has its own letters, lifts and cursor" {
  tab = open_day(:sunday)
  lift(tab)
  tab.click(square(23))
  type_keys(tab, "N")
  tab.click("Monday, Today")
  expect squares_with(tab, "has-cursor") == [0] and tab.is_enabled("Lift the spell, 3 left")

  type_keys(tab, answer_of(:monday))
  tab.back()
  expect board(tab) == ".".repeat(23) + "N" and tab.is_enabled("Lift the spell, 2 left")
  expect tab.is_visible("Monday, Today, restored") and tab.count(css(".tick")) == 1
}

// The last three leave Saturday's cursor where it is, and Delete changes nothing at all.
test "a day keeps its cursor while another is only looked at, and loses it to any press there" {
  tab = open_day(:sunday)
  tab.click(square(23))
  for day in ["Saturday, Mar 6", "Sunday, Mar 7"] { tab.click(day) }
  expect squares_with(tab, "has-cursor") == [23]

  tab.click("Saturday, Mar 6")
  tab.press(each("enter", "left", ".", "delete"))
  tab.click("Sunday, Mar 7")
  expect squares_with(tab, "has-cursor") == [0] and tab.is_focused(square(0))
  expect current_word(tab) == "1 Across"
}
