import test_tabs { css, open_tab }
import ../player { board, type_keys }

with test_tabs

test "the list can be searched, without typing on the board" {
  tab = open_tab("/")
  tab.click("Word list")
  expect tab.texts(css(".pages h3")).map(it => it.lower_ascii())
    == ["442 words of 3 letters", "1,750 words of 4 letters", "2,742 words of 5 letters"]

  type_keys(tab, "fee")
  expect tab.texts(css(".words")) == ["FEE", "FEED FEEL FEES FEET", "FEEDS FEELS"]
  tab.type("Starts with", " qx")
  expect tab.is_visible("None of these words starts with “QX”.")
  tab.click("Close")
  expect board(tab) == ".............." and tab.count(css(".pages")) == 0
}

test "it can be narrowed to the current word's feet" {
  tab = open_tab("/")
  tab.click("Next word")
  tab.click("Word list")
  tab.click("Only words with the feet of 4 Across")
  expect tab.texts(css(".words")) == ["WAIT WATT"]
  tab.type("Starts with", "wat")
  expect tab.texts(css(".words")) == ["WATT"]
}
