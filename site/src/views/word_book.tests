import test_tabs { BrowserTab, css, open_tab }
import ../player { board, current_word, open_day, square, strike, type_keys }

with test_tabs

test "the list can be searched, without typing on the board" {
  tab = open_tab("/")
  tab.click("Word list")
  expect tab.texts(css(".pages h3")).map(it => it.lower_ascii())
    == ["449 words of 3 letters", "1,750 words of 4 letters", "2,742 words of 5 letters"]

  type_keys(tab, "fee")
  expect tab.texts(css(".words")) == ["FEE", "FEED FEEL FEES FEET", "FEEDS FEELS"]
  tab.type("Starts with", " qx")
  expect tab.is_visible("None of these words starts with “QX”.")
  tab.click("Close")
  expect board(tab) == ".............." and tab.count(css(".pages")) == 0
}

test "the added words are found in their places among the rest" {
  tab = open_day(:sunday)
  tab.click("Word list")
  for run in ["AGO AHA AID", "END EON ERA", "EYE FAB FAD", "HUG HUH HUM", "SON SOP SOW"] {
    expect tab.texts(css(".words"))[0].contains(run)
  }

  tab.type("Starts with", "AS")
  expect tab.texts(css(".words"))[0] == "ASH ASK ASP"
  for search in [("OH", "OHM"), ("EO", "EON")] {
    tab.type("Starts with", search.0)
    expect tab.texts(css(".words")) == [search.1]
  }
}

test "it can be narrowed to the current word's feet" {
  tab = open_tab("/")
  tab.click("Next word")
  tab.click("Word list")
  tab.click("Only words with the feet of 4 Across")
  expect tab.texts(css(".words")) == ["WAIT WATT"]
  tab.type("Starts with", "wat")
  expect tab.texts(css(".words")) == ["WATT"]
}

test "words that use a struck letter come last and crossed through, among those with the feet" {
  tab = open_day(:sunday)
  strike(tab, 0, "AKNRX")
  tab.press("space")
  tab.click("Word list")
  expect tab.count(css(".words s")) == 0
  tab.click("Only words with the feet of 1 Down")
  expect tab.texts(css(".words")) == ["HUH HUM MOM MUM Struck out: ASH ASK NOR NUN RUM RUN"]
  expect tab.texts(css(".words s")) == ["ASH ASK NOR NUN RUM RUN"]
  tab.type("Starts with", "n")
  expect tab.texts(css(".words")) == ["Struck out: NOR NUN"]
}

test "a strike counts in any square of the word, even on the right letter" {
  tab = open_tab("/")
  strike(tab, 5, "I")
  tab.click("Word list")
  tab.click("Only words with the feet of 4 Across")
  expect tab.texts(css(".words")) == ["WATT Struck out: WAIT"]
}

fn is_open_at(tab: BrowserTab, length: Int) -> Bool {
  (tab.bounding_box(css("#length-{length}")).y - tab.bounding_box(css(".pages")).y).abs() < 2.0
}

test "it opens at the words of the current word's length, and goes back to them in a search" {
  set_time_limit(2m)
  tab = open_day(:sunday)
  tab.resize(360, 640)
  tab.press("space")
  for word in [(0, "1 Down", 3), (1, "2 Down", 4), (2, "3 Down", 5)] {
    if word.0 > 0 { tab.click(square(word.0)) }
    expect current_word(tab) == word.1
    tab.click("Word list")
    expect is_open_at(tab, word.2) and tab.is_focused("Starts with")
    type_keys(tab, "S")
    expect is_open_at(tab, word.2)
    tab.click("Close")
  }
}
