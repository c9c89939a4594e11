import test_tabs { css, open_tab, wait }
import ../player { board, remark, square, squares_with, type_keys }
import ../rules/alphabet { feet }
import ../rules/strokes { path }

with test_tabs

test "three lifts go to the squares with three lookalikes, and then the button is off" {
  tab = open_tab("/")
  tab.click("Lift the spell, 3 left")
  expect remark(tab) == "Up it goes! That isn’t G, so it has to be O or U."
  expect tab.name_of(square(1)) == "Row 1, column 3: empty, with the feet of O or U"
  expect tab.attribute(css("#square-1 .scraps path"), "d") == path(feet('O', 8))
  expect tab.is_focused(square(1)) and tab.count(css(".spent")) == 1

  for left in [2, 1] {
    wait(1s)
    tab.click("Lift the spell, {left} left")
  }

  expect squares_with(tab, "lifted") == [1, 5, 6]
  expect tab.is_disabled("Lift the spell, 0 left")
}

test "a double click spends one lift" {
  tab = open_tab("/")
  tab.double_click(css(".lift"))
  expect squares_with(tab, "lifted") == [1]
}

test "a lift isn't spent when only the S is left" {
  tab = open_tab("/")
  type_keys(tab, "BOAWAITABLEYE")
  tab.click("Lift the spell, 3 left")
  expect remark(tab).starts_with("Save it!") and tab.is_enabled("Lift the spell, 3 left")
}

test "rubbing out asks first, and doesn't give lifts back" {
  tab = open_tab("/")
  expect tab.is_disabled("Rub out every letter")
  type_keys(tab, "BOA")
  tab.click("Lift the spell, 3 left")
  tab.click("Rub out every letter")
  type_keys(tab, "W")
  tab.click("Keep them")
  expect board(tab) == "BOA..........."

  tab.click("Rub out every letter")
  tab.click("Rub out")
  type_keys(tab, "D")
  expect board(tab) == "D............." and tab.is_enabled("Lift the spell, 2 left")
}

test "the largest board can be won, and all of it rubbed out" {
  tab = open_tab("/?day=2027-03-07")
  type_keys(tab, "MOPONESMUNCHSNOUTYOGATEN")
  expect tab.is_visible("12 words restored from the soles up, with no lifts.")
  tab.click("Rub out every letter")
  tab.click("Rub out")
  expect board(tab) == ".".repeat(24)
}

test "going back while the question is open doesn't rub out another day" {
  tab = open_tab("/")
  type_keys(tab, "BOA")
  tab.click("Tuesday, Mar 2")
  type_keys(tab, "A")
  tab.click("Rub out every letter")
  tab.back()
  if tab.is_visible("Rub out") { tab.click("Rub out") }
  expect board(tab) == "BOA..........."
}
