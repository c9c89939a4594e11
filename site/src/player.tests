// Helpers for the page tests.
import test_tabs { BrowserTab, css }
import ./rules/alphabet { feet, letters, spell, strokes_of }
import ./rules/height { body_part, full_height }
import ./rules/strokes { path }

// A test's clock starts on Monday, March 1, 2027, when the crossword is:
//
//       B O A
//     W A I T
//     A B L E
//     Y E S
pub const monday = "BOAWAITABLEYES"

pub const storage_key = "only-the-feet-show"

pub fn type_keys(tab: BrowserTab, text: Str) {
  for key in text.lower_ascii().chars { tab.press("{key}") }
}

pub fn square(index: Int) -> Text { css("#square-{index}") }

// Reads the entered letters back from their drawings, with a dot for an empty square.
pub fn board(tab: BrowserTab) -> Text {
  var text = ""
  for index in 0..tab.count(css(".square")) {
    entry = css("#square-{index} .entry path")
    text += if tab.count(entry) == 0 { "." } else { letter_drawn(tab, entry) }
  }

  text
}

pub fn letter_drawn(tab: BrowserTab, target: Str) -> Text {
  drawing = tab.attribute(target, "d")
  spell(letters.filter(letter => drawing == path(strokes_of(letter))))
}

// The letters in each of the picker's columns.
pub fn reels(tab: BrowserTab) -> List<Text> {
  List.filled_by(tab.count(css(".reel")), column => {
    buttons = ".reel:nth-child({column + 1}) button"
    List
      .filled_by(tab.count(css(buttons)), row => {
        letter_drawn(tab, css("{buttons}:nth-child({row + 1}) .body"))
      })
      .join("")
  })
}

// The letters that are crossed through in each of the picker's columns.
pub fn crossed(tab: BrowserTab) -> List<Text> {
  columns = reels(tab)
  List.filled_by(columns.size, column => {
    var found = ""
    for row, letter in columns[column].bytes {
      if tab.count(css(".reel:nth-child({column + 1}) .struck:nth-child({row + 1})")) == 1 {
        found.add("{Char(letter)}")
      }
    }

    found
  })
}

pub fn small_letters(tab: BrowserTab, index: Int) -> Text {
  tab.texts(css("#square-{index} .unstruck b")).join("")
}

pub fn is_striking(tab: BrowserTab) -> Bool { tab.attribute("Strike", "aria-pressed") == "true" }

// Strikes letters out of a square, and leaves the cursor there with striking off.
pub fn strike(tab: BrowserTab, index: Int, text: Str) {
  if tab.count(css("#square-{index}.has-cursor")) == 0 { tab.click(square(index)) }
  type_keys(tab, ".{text}.")
}

// Fills in Monday's board rightly, but for the B of ABLE.
pub fn fill_all_but_b(tab: BrowserTab) {
  type_keys(tab, "BOAWAITA")
  for run in [(9, "LE"), (11, "YES")] {
    tab.click(square(run.0))
    type_keys(tab, run.1)
  }
}

pub fn rub_out(tab: BrowserTab) {
  for label in ["Rub out every letter", "Rub out"] { tab.click(label) }
}

pub fn squares_with(tab: BrowserTab, class: Str) -> List<Int> {
  all = List.filled_by(tab.count(css(".square")), index => index)
  all.filter(index => tab.count(css("#square-{index}.{class}")) == 1)
}

// Reads how much each lifted square shows from its drawing, in reading order.
pub fn lifts(tab: BrowserTab) -> List<Text> {
  squares_with(tab, "lifted").map(index => {
    drawing = tab.attribute(css("#square-{index} .scraps path"), "d") else panic("nothing is drawn")
    "{tab.name_of(square(index)).cut(':').0}: {part_drawn(drawing)}"
  })
}

fn part_drawn(drawing: Str) -> Text {
  for height in 1..=full_height {
    if letters.any(letter => drawing == path(feet(letter, height))) { return body_part(height) }
  }

  panic("those are no letter's feet")
}

pub fn remark(tab: BrowserTab) -> Text { tab.texts(css(".remark"))[0] }
