import test_tabs { open_tab, wait }
import ./player { board, square, squares_with, type_keys }

with test_tabs

test "letters and lifts outlast a reload" {
  tab = open_tab("/")
  type_keys(tab, "BO")
  tab.click("Lift the spell, 3 left")
  tab.reload()
  expect board(tab) == "BO............" and squares_with(tab, "lifted") == [5]
  expect tab.name_of(square(5)) == "Row 2, column 3: empty, with the feet of I or T"
  expect tab.is_enabled("Lift the spell, 2 left")
}

test "two tabs share one board and three lifts" {
  (first, second) = (open_tab("/"), open_tab("/"))
  type_keys(first, "B")
  second.click(square(3))
  type_keys(second, "W")
  first.click("Lift the spell, 3 left")
  second.click("Lift the spell, 2 left")
  wait(1s)
  first.click("Lift the spell, 1 left")
  for tab in [first, second] {
    expect board(tab) == "B..W.........." and tab.is_disabled("Lift the spell, 0 left")
  }
}

test "the game can be played when nothing can be saved" {
  tab = open_tab("/")
  tab.set_storage_full(true)
  type_keys(tab, "BOA")
  expect board(tab) == "BOA..........."
}

test "a save that can't be read gives a fresh board" {
  tab = open_tab("/")
  type_keys(tab, "BOA")
  tab.store(:local, "only-the-feet-show", "[oops")
  tab.reload()
  type_keys(tab, "D")
  expect board(tab) == "D............."
}
