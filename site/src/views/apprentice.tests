import test_tabs { open_tab }
import ../player { monday, remark, square, type_keys }

with test_tabs

test "the apprentice follows a game from start to finish" {
  tab = open_tab("/")
  expect remark(tab).starts_with("Oops. I’ve vanished the crossword from the shins up.")
  type_keys(tab, "B")
  expect remark(tab) == "Those feet belong to G, O or U. It has to make a word in 2 Down too."
  type_keys(tab, "O")
  expect remark(tab) == "I’d know those feet anywhere. Only A stands like that."
  type_keys(tab, "AWAITABLETES")
  expect remark(tab)
    == "Every square is filled, but the spell holds. Have another look at 6 Across."
  tab.click(square(11))
  type_keys(tab, "Y")
  expect remark(tab).starts_with("You did it!")
}

test "a lifted square isn't said to rule out a second answer" {
  tab = open_tab("/")
  tab.click("Lift the spell, 3 left")
  tab.click(square(1))
  expect remark(tab) == "Those feet belong to O or U. It has to make a word in 1 Across too."
}

test "news of a lift gives way to a win in another tab" {
  (tab, other) = (open_tab("/"), open_tab("/"))
  tab.click("Lift the spell, 3 left")
  type_keys(other, monday)
  expect remark(tab).starts_with("You did it!")
}
