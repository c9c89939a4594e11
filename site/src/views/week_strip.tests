import test_tabs { css, open_tab }

with test_tabs

test "the week is listed with less showing each day" {
  tab = open_tab("/")
  expect tab.texts(css(".day small")) == [
    "Today · shins", "Mar 2 · socks", "Mar 3 · ankles", "Mar 4 · heels", "Mar 5 · insteps",
    "Mar 6 · toes", "Mar 7 · soles",
  ]

  tab.click("Sunday, Mar 7")
  expect tab.attribute(css("#square-0 .scraps path"), "d") == "M0 0L0 -100M1200 0L1200 -100"
}

test "earlier weeks can be visited, and there's a way back" {
  tab = open_tab("/")
  expect not tab.is_visible("Later week") and not tab.is_visible("Back to today")
  tab.click("Earlier week")
  tab.click("Earlier week")
  tab.click("Later week")
  expect tab.name_of(css(".day[aria-current]")) == "Monday, Feb 22"
  tab.click("Back to today")
  expect tab.name_of(css(".day[aria-current]")) == "Monday, Today"
}
