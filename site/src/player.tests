// Helpers for the page tests.
import test_tabs { BrowserTab, css, open_tab, wait }
import ./rules/alphabet { feet, letters, spell, strokes_of }
import ./rules/height { body_part, full_height }
import ./rules/strokes { path }
import ./rules/week { Weekday }

// A test's clock starts on Monday, March 1, 2027. These are the rows of that week's crosswords.
table rows_of(day: Weekday) -> Str {
  :monday    => "BOA WAIT ABLE YES"
  :tuesday   => "AMP DOE OWNER ARE LAD"
  :wednesday => "CAB BORE TRUCE AIRS NET"
  :thursday  => "ORB AURA FLAME EVEN SEND"
  :friday    => "CAMP ALOE SNOOP HOUR ENDS"
  :saturday  => "MAP MULL ONLY CHIC RUSH YET"
  :sunday    => "MOP ONES MUNCH SNOUT YOGA TEN"
}

pub fn answer_of(day: Weekday) -> Text { rows_of(day).replace(" ", "") }

pub fn open_day(day: Weekday) -> BrowserTab { open_tab("/?day=2027-03-0{Int(day) + 1}") }

pub fn type_keys(tab: BrowserTab, text: Str) {
  for key in text.lower_ascii().chars { tab.press("{key}") }
}

pub fn square(index: Int) -> Text { css("#square-{index}") }

// Reads the entered letters back from their drawings, with a dot for an empty square.
pub fn board(tab: BrowserTab) -> Text {
  var text = ""
  for index in 0..tab.count(css(".square")) {
    entry = css("#square-{index} .entry path")
    text += if tab.count(entry) == 0 { "." } else { letter_drawn(tab, entry) }
  }

  text
}

pub fn letter_drawn(tab: BrowserTab, target: Str) -> Text {
  drawing = tab.attribute(target, "d")
  spell(letters.filter(letter => drawing == path(strokes_of(letter))))
}

// The picker's heading, such as "1 Across".
pub fn current_word(tab: BrowserTab) -> Text {
  [title] = tab.texts(css(".picker h2")) else panic("there isn't just one heading")
  title
}

// The letters in each of the picker's columns.
pub fn reels(tab: BrowserTab) -> List<Text> {
  List.filled_by(tab.count(css(".reel")), column => {
    buttons = ".reel:nth-child({column + 1}) button"
    List
      .filled_by(tab.count(css(buttons)), row => {
        letter_drawn(tab, css("{buttons}:nth-child({row + 1}) .body"))
      })
      .join("")
  })
}

// The letters that are crossed through in each of the picker's columns.
pub fn crossed(tab: BrowserTab) -> List<Text> {
  columns = reels(tab)
  List.filled_by(columns.size, column => {
    var found = ""
    for row, letter in columns[column].bytes {
      if tab.count(css(".reel:nth-child({column + 1}) .struck:nth-child({row + 1})")) == 1 {
        found.add("{Char(letter)}")
      }
    }

    found
  })
}

pub fn small_letters(tab: BrowserTab, index: Int) -> Text {
  tab.texts(css("#square-{index} .unstruck b")).join("")
}

pub fn is_striking(tab: BrowserTab) -> Bool { tab.attribute("Strike", "aria-pressed") == "true" }

// Strikes letters out of a square, and leaves the cursor there with striking off.
pub fn strike(tab: BrowserTab, index: Int, text: Str) {
  if tab.count(css("#square-{index}.has-cursor")) == 0 { tab.click(square(index)) }
  type_keys(tab, ".{text}.")
}

// Fills in Monday's board rightly, but for the B of ABLE.
pub fn fill_all_but_b(tab: BrowserTab) {
  type_keys(tab, "BOAWAITA")
  for run in [(9, "LE"), (11, "YES")] {
    tab.click(square(run.0))
    type_keys(tab, run.1)
  }
}

pub fn rub_out(tab: BrowserTab) {
  for label in ["Rub out every letter", "Rub out"] { tab.click(label) }
}

// Presses the lift button, which has to say that this many lifts are left.
pub fn lift(tab: BrowserTab, left: Int = 3) { tab.click("Lift the spell, {left} left") }

// The button takes no other press until the mist has risen.
pub fn lift_and_wait(tab: BrowserTab, left: Int = 3) {
  lift(tab, left: left)
  wait(1s)
}

pub fn squares_with(tab: BrowserTab, class: Str) -> List<Int> {
  all = List.filled_by(tab.count(css(".square")), index => index)
  all.filter(index => tab.count(css("#square-{index}.{class}")) == 1)
}

// Reads how much each lifted square shows from its drawing, in reading order.
pub fn lifts(tab: BrowserTab) -> List<Text> {
  squares_with(tab, "lifted").map(index => {
    drawing = tab.attribute(css("#square-{index} .scraps path"), "d") else panic("nothing is drawn")
    "{tab.name_of(square(index)).cut(':').0}: {part_drawn(drawing)}"
  })
}

fn part_drawn(drawing: Str) -> Text {
  for height in 1..=full_height {
    if letters.any(letter => drawing == path(feet(letter, height))) { return body_part(height) }
  }

  panic("those are no letter's feet")
}

pub fn remark(tab: BrowserTab) -> Text { tab.texts(css(".remark"))[0] }
