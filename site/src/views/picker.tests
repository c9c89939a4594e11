import test_tabs { BrowserTab, css, open_tab }
import ../player {
  board, current_word, letter_drawn, lift, open_day, reels, square, squares_with, type_keys,
}

with test_tabs

fn verdict(tab: BrowserTab) -> Text { tab.texts(css(".verdict"))[0] }

test "each square of the current word offers its lookalikes" {
  tab = open_tab("/")
  expect reels(tab) == ["BD", "GOU", "A"]
  tab.click("Next word")
  expect current_word(tab) == "4 Across" and verdict(tab) == "Type a word, or pick its letters."
  expect reels(tab) == ["W", "A", "ITY", "ITY"]
  for _ in 0..3 { tab.click("Previous word") }
  expect current_word(tab) == "3 Down" and reels(tab) == ["A", "ITY", "EL"]
}

test "a letter is picked, swapped, and picked again to take it out" {
  tab = open_tab("/")
  tab.click("Row 1, column 3: U")
  tab.click("Row 1, column 3: O")
  expect board(tab) == ".O............"
  expect letter_drawn(tab, css(".reel [aria-pressed=true] .body")) == "O"
  tab.click("Row 1, column 3: O")
  expect board(tab) == ".............."
}

test "it says how the word stands" {
  tab = open_tab("/")
  type_keys(tab, "DOA")
  expect verdict(tab) == "DOA isn’t in the word list."
  tab.click("Row 1, column 2: B")
  expect verdict(tab) == "BOA is in the word list."
  tab.click(square(1))
  type_keys(tab, "R")
  expect verdict(tab) == "The R has the wrong feet."
}

test "an added word isn't orange, and the cursor moves on from it" {
  tab = open_day(:sunday)
  type_keys(tab, "ASP")
  expect board(tab).starts_with("ASP.") and squares_with(tab, "unlisted") == []
  expect current_word(tab) == "4 Across"

  tab.click(square(0))
  type_keys(tab, "ASF")
  expect squares_with(tab, "unlisted") == [0, 1, 2]
  expect current_word(tab) == "1 Across" and verdict(tab) == "ASF isn’t in the word list."
}

test "an added word is listed on a past date too" {
  tab = open_tab("/?day=2027-01-06")
  tab.click(square(16))
  expect current_word(tab) == "7 Across"
  type_keys(tab, "FAB")
  expect board(tab).ends_with(".FAB") and tab.count(css(".unlisted, .wrong-feet")) == 0
}

test "an added word still topples on the wrong feet" {
  tab = open_day(:monday)
  type_keys(tab, "EON")
  expect squares_with(tab, "wrong-feet") == [0, 2]
}

test "a filling with an added word is marked where the square now shows more" {
  tab = open_tab("/?day=2027-03-08")
  type_keys(tab, "BOAFUNDARCSBYE")
  expect squares_with(tab, "wrong-feet") == [11]
  tab.click("Row 4, column 1: D")
  expect tab.is_visible("The spell is broken")
}

test "each column marks as much of its letters as its square shows" {
  tab = open_tab("/")
  lift(tab)
  for index in 0..3 {
    expect strokes_drawn(tab, ".reel:nth-child({index + 1}) button:last-child .feet")
      == strokes_drawn(tab, "#square-{index} .scraps path")
  }
}

fn strokes_drawn(tab: BrowserTab, selector: Str) -> List<Text> {
  path = tab.attribute(css(selector), "d") else panic("nothing is drawn")
  path.split('M').list().map(stroke => "{stroke}").sorted()
}
