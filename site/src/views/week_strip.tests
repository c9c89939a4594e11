import test_tabs { css, open_blank_tab, open_tab, role, wait }
import ../player { board, monday, remark, square, squares_with, type_keys }

with test_tabs

test "the week is listed with less showing each day" {
  tab = open_tab("/")
  expect tab.texts(css(".day small")) == [
    "Today · shins", "Mar 2 · socks", "Mar 3 · ankles", "Mar 4 · heels", "Mar 5 · insteps",
    "Mar 6 · toes", "Mar 7 · soles",
  ]

  tab.click("Sunday, Mar 7")
  expect tab.attribute(css("#square-0 .scraps path"), "d") == "M0 0L0 -100M1200 0L1200 -100"
}

test "each day has its own letters, lifts and cursor" {
  tab = open_tab("/?day=2027-03-07")
  tab.click("Lift the spell, 3 left")
  tab.click(square(23))
  type_keys(tab, "N")
  tab.click("Monday, Today")
  expect squares_with(tab, "has-cursor") == [0] and tab.is_enabled("Lift the spell, 3 left")

  type_keys(tab, monday)
  tab.back()
  expect board(tab) == ".".repeat(23) + "N" and tab.is_enabled("Lift the spell, 2 left")
  expect tab.is_visible("Monday, Today, restored") and tab.count(css(".tick")) == 1
}

test "a square with extra height says why" {
  // Saturday's MULL and MOIST could otherwise be HULL and HOIST.
  tab = open_tab("/?day=2027-03-06")
  tab.click(square(3))
  expect remark(tab) == "More of this one shows, to rule out a second answer. It’s M."
}

test "earlier weeks can be visited, and there's a way back" {
  tab = open_tab("/")
  expect not tab.is_visible("Later week") and not tab.is_visible("Back to today")
  tab.click("Earlier week")
  tab.click("Earlier week")
  tab.click("Later week")
  expect tab.name_of(css(".day[aria-current]")) == "Monday, Feb 22"
  tab.click("Back to today")
  expect tab.name_of(css(".day[aria-current]")) == "Monday, Today"
}

test "midnight moves today, but leaves the puzzle open" {
  tab = open_tab("/")
  type_keys(tab, "BOA")
  wait(16h)
  expect tab.is_visible("Tuesday, Today") and board(tab) == "BOA..........."
}

test "any address opens a puzzle" {
  tab = open_tab("/?day={each("soon", "2027-02-30", "0000-01-01", "0001-01-01", "9999-12-31")}")
  expect tab.count(css(".square")) >= 14 and tab.count(css(".day[aria-current]")) == 1
}

test "today is the player's own date, and a date's puzzle is the same everywhere" {
  (zone, today) = each(("Pacific/Honolulu", "Sunday"), ("Pacific/Kiritimati", "Monday"))
  tab = open_blank_tab()
  tab.set_time_zone(zone)
  tab.visit("/")
  expect tab.name_of(css(".day[aria-current]")) == "{today}, Today"

  tab.visit("/?day=2027-03-01")
  type_keys(tab, monday)
  expect tab.is_visible("The spell is broken")
}

test "Enter moves on after a click on a day, but presses a link that was reached by Tab" {
  tab = open_tab("/?day=2027-03-06")
  tab.click("Sunday, Mar 7")
  tab.press("enter")
  expect tab.texts(css(".picker h2")) == ["4 Across"] and squares_with(tab, "has-cursor") == [3]

  for _ in 0..8 { tab.press("shift+tab") }
  expect tab.is_focused(role(:link, "Earlier week"))
  for _ in 0..2 { tab.press("enter") }
  expect tab.address() == "/?day=2027-02-21"
}
