import test_tabs { css, open_tab }
import ../player { answer_of, board, lift, open_day, rub_out, square, type_keys }

with test_tabs

test "a win lists the words, and leads on to the next day" {
  tab = open_tab("/")
  expect not tab.is_visible("The spell is broken")
  type_keys(tab, answer_of(:monday))
  expect tab.is_visible("The spell is broken")
  expect tab.is_visible("8 words restored from the shins up, with no lifts.")
  listed = List.filled_by(8, i => tab.name_of(css(".finale li:nth-child({i + 1}) .lettering")))
  expect listed.join(" ") == "BOA WAIT ABLE YES BABE OILS ATE WAY"
  tab.click("Try Tuesday’s socks")
  expect tab.name_of(css(".day[aria-current]")) == "Tuesday, Mar 2"
}

test "the copied result shows the lifts, and no letters" {
  tab = open_day(:monday)
  lift(tab)
  tab.click(square(0))
  type_keys(tab, answer_of(:monday))
  tab.click("Copy result")
  copied = tab.copied() else ""
  lines = copied.lines()
  expect lines[..6] == [
    "Only the Feet Show, 2027-03-01",
    "8 words restored from the shins up, with 1 lift.",
    "⬛👣✨👣",
    "👣👣👣👣",
    "👣👣👣👣",
    "👣👣👣⬛",
  ]
  expect lines[6].starts_with("http") and lines[6].ends_with("/?day=2027-03-01")
}

test "a solved day can be rubbed out and played again" {
  tab = open_tab("/")
  type_keys(tab, answer_of(:monday))
  rub_out(tab)
  type_keys(tab, "B")
  expect board(tab) == "B............." and tab.is_visible("Monday, Today")
}
