import test_tabs { css, open_tab }
import ./player {
  answer_of, board, crossed, current_word, is_striking, open_day, remark, rub_out, small_letters,
  square, squares_with, strike, type_keys,
}

with test_tabs

test "lookalikes are struck and brought back, all but the last, and outlast a reload" {
  tab = open_day(:sunday)
  type_keys(tab, ".AKNRXB")
  expect is_striking(tab) and squares_with(tab, "has-cursor") == [0]
  expect board(tab) == ".".repeat(24) and small_letters(tab, 0) == "HM"
  expect crossed(tab) == ["AKNRX", "", ""]
  tab.press("space")
  expect current_word(tab) == "1 Down" and crossed(tab) == ["AKNRX", "", ""]

  type_keys(tab, "M")
  expect small_letters(tab, 0) == "H"
  type_keys(tab, "H")
  expect small_letters(tab, 0) == "H" and board(tab) == ".".repeat(24)
  expect remark(tab).starts_with("I can’t strike out H. It’s the last letter left")

  type_keys(tab, "M")
  tab.reload()
  expect small_letters(tab, 0) == "HM" and not is_striking(tab) and tab.is_disabled("Undo")
}

test "a screen reader is told what's struck, and what an empty square has left" {
  tab = open_tab("/")
  strike(tab, 1, "G")
  expect tab.name_of(css(".struck")) == "Row 1, column 3: G, struck out"
  expect tab.name_of(square(1))
    == "Row 1, column 3: empty, with the feet of G, O or U, and your strikes leave O or U"
  expect tab.count(css(".unstruck")) == 1

  type_keys(tab, "U")
  expect tab.name_of(square(1)) == "Row 1, column 3: U, with the feet of G, O or U"
  expect tab.count(css(".unstruck")) == 0 and crossed(tab) == ["", "G", ""]
}

test "the button turns striking on, which shows, and leaves the keys on the board" {
  tab = open_tab("/")
  expect tab.count(css(".striking")) == 0
  tab.click("Strike")
  expect tab.count(css(".board.striking, .picker.striking")) == 2
  expect tab.is_visible("Type or pick letters to strike out.")
  expect remark(tab).starts_with("Striking is on.")
  tab.press("space")
  expect is_striking(tab) and squares_with(tab, "in-word") == [0, 4, 8, 12]
  tab.click("Strike")
  expect not is_striking(tab) and remark(tab).starts_with("Striking is off")
}

test "striking is off whenever a day is opened" {
  tab = open_tab("/")
  tab.click("Strike")
  tab.click("Tuesday, Mar 2")
  expect not is_striking(tab)
  tab.back()
  expect not is_striking(tab)
}

test "a pick strikes a letter and takes it out, and a second brings it back" {
  tab = open_tab("/")
  type_keys(tab, "BO.")
  tab.click("Row 1, column 3: O")
  expect board(tab) == "B............." and small_letters(tab, 1) == "GU"
  tab.click("Row 1, column 3: O, struck out")
  expect board(tab) == "B............." and crossed(tab) == ["", "", ""]
}

test "entering a struck letter brings back just that one" {
  tab = open_tab("/")
  strike(tab, 1, "GO")
  if each(true, false) { type_keys(tab, "O") } else { tab.click("Row 1, column 3: O, struck out") }
  expect board(tab) == ".O............" and crossed(tab) == ["", "G", ""]
}

test "Delete and Backspace bring back a square's letters, but only while striking" {
  (key, entry) = (each("delete", "backspace"), each("O", ""))
  tab = open_tab("/")
  strike(tab, 0, "D")
  strike(tab, 1, "GU")
  tab.press(key)
  expect crossed(tab) == ["D", "GU", ""]

  tab.click(square(2))
  tab.click(square(1))
  if entry == "O" { tab.click("Row 1, column 3: O") }
  letters = board(tab)
  tab.press(".")
  tab.press(key)
  expect crossed(tab) == ["D", "", ""] and squares_with(tab, "has-cursor") == [1]
  expect board(tab) == letters
}

test "a key that's held down strikes once" {
  tab = open_tab("/")
  for key in [".", "d"] {
    tab.key_down(key)
    tab.key_repeat(key)
    tab.key_up(key)
  }

  expect is_striking(tab) and small_letters(tab, 0) == "B"
}

test "rubbing out clears strikes, even on a board with no letters" {
  tab = open_tab("/")
  strike(tab, 0, "D")
  rub_out(tab)
  expect small_letters(tab, 0) == "" and tab.is_disabled("Rub out every letter")
}

test "strikes change no marks, and neither the win nor the copied result" {
  tab = open_tab("/")
  var results = List<Text?>()
  for struck in ["", "G", "GO"] {
    strike(tab, 1, struck)
    tab.click(square(0))
    type_keys(tab, "DUA")
    expect squares_with(tab, "wrong-feet").is_empty() and squares_with(tab, "unlisted") == [0, 1, 2]
    tab.click(square(0))
    type_keys(tab, answer_of(:monday))
    tab.click("Copy result")
    results.push(tab.copied())
    rub_out(tab)
  }

  expect results[0] is not none and results.all(it => it == results[0])
}
