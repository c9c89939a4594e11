// Helpers for the page tests.
import test_tabs { BrowserTab, css }
import ./rules/alphabet { letters, spell, strokes_of }
import ./rules/strokes { path }

// A test's clock starts on Monday, March 1, 2027, when the crossword is:
//
//       B O A
//     W A I T
//     A B L E
//     Y E S
pub const monday = "BOAWAITABLEYES"

pub fn type_keys(tab: BrowserTab, text: Str) {
  for key in text.lower_ascii().chars { tab.press("{key}") }
}

pub fn square(index: Int) -> Text { css("#square-{index}") }

// Reads the entered letters back from their drawings, with a dot for an empty square.
pub fn board(tab: BrowserTab) -> Text {
  var text = ""
  for index in 0..tab.count(css(".square")) {
    entry = css("#square-{index} .entry path")
    text += if tab.count(entry) == 0 { "." } else { letter_drawn(tab, entry) }
  }

  text
}

pub fn letter_drawn(tab: BrowserTab, target: Str) -> Text {
  drawing = tab.attribute(target, "d")
  spell(letters.filter(letter => drawing == path(strokes_of(letter))))
}

pub fn squares_with(tab: BrowserTab, class: Str) -> List<Int> {
  all = List.filled_by(tab.count(css(".square")), index => index)
  all.filter(index => tab.count(css("#square-{index}.{class}")) == 1)
}

pub fn remark(tab: BrowserTab) -> Text { tab.texts(css(".remark"))[0] }
