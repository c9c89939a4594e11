import test_tabs { BrowserTab, css, open_tab, wait }
import ../player {
  answer_of, board, crossed, fill_all_but_b, lift, lift_and_wait, lifts, open_day, remark, rub_out,
  small_letters, square, squares_with, strike, type_keys,
}
import ../rules/alphabet { feet, strokes_of }
import ../rules/strokes { path }

with test_tabs

test "if the words settle every square, three lifts go by lookalikes, and then the button is off" {
  tab = open_tab("/")
  lift(tab)
  expect remark(tab) == "Up it goes! That isn’t G, so it has to be O or U."
  expect tab.name_of(square(1)) == "Row 1, column 3: empty, with the feet of O or U"
  expect tab.attribute(css("#square-1 .scraps path"), "d") == path(feet('O', 8))
  expect tab.is_focused(square(1)) and tab.count(css(".spent")) == 1

  for left in [2, 1] {
    wait(1s)
    lift(tab, left: left)
  }

  expect squares_with(tab, "lifted") == [1, 5, 6]
  expect lifts(tab)
    == ["Row 1, column 3: waist", "Row 2, column 3: waist", "Row 2, column 4: waist"]
  expect tab.is_disabled("Lift the spell, 0 left")
}

test "lifts go to the squares that their words leave in doubt" {
  tab = open_day(:friday)
  lift_and_wait(tab)
  expect lifts(tab) == ["Row 4, column 4: ankles"]
  lift_and_wait(tab, left: 2)
  expect lifts(tab) == ["Row 1, column 2: ankles", "Row 4, column 4: ankles"]
  lift_and_wait(tab, left: 1)
  expect lifts(tab)
    == ["Row 1, column 2: ankles", "Row 1, column 4: socks", "Row 4, column 4: ankles"]
}

// The rows are ATE, ALOE, CRAWL, AIRS and RAM. AHA across and OHM down leave a square A, H or R.
test "a lift counts the added words" {
  tab = open_tab("/?day=2027-02-24")
  lift_and_wait(tab)
  expect lifts(tab) == ["Row 5, column 2: socks"]
}

test "the apprentice and the picker name lookalikes, even those that the words rule out" {
  tab = open_day(:friday)
  lift_and_wait(tab)
  expect remark(tab) == "Up it goes! That isn’t K or N, so it has to be A, H, M or R."
  for letter in "AHMR".chars { expect tab.is_visible("Row 4, column 4: {letter}") }
}

test "a lift goes by the right letters that are in, and ignores the wrong ones" {
  (typed, column) = each(("CAMP", 1), ("SNAP", 4))
  tab = open_day(:friday)
  type_keys(tab, typed)
  lift_and_wait(tab)
  expect lifts(tab) == ["Row 4, column {column}: ankles"]
}

test "a lift doesn't count struck wrong letters, and ignores a strike on the right one" {
  (struck, raised, left) = each(
    ("KMN", "Row 1, column 2: ankles", "AHR"),
    ("K", "Row 4, column 1: ankles", "AHMNR"),
    ("R", "Row 4, column 4: ankles", "AHM"),
    ("AHMR", "Row 4, column 4: heels", "N"),
  )

  tab = open_day(:friday)
  strike(tab, 16, struck)
  lift_and_wait(tab)
  expect lifts(tab) == [raised] and small_letters(tab, 16) == left
  expect not remark(tab).contains("cleared")
}

test "a lift is refused if strikes settle the last square, and clears them if they were wrong" {
  tab = open_tab("/")
  fill_all_but_b(tab)
  strike(tab, 8, "D")
  lift_and_wait(tab)
  expect remark(tab).starts_with("Save it! The feet and your strikes already tell you")
  expect tab.is_enabled("Lift the spell, 3 left")

  strike(tab, 8, "DB")
  lift_and_wait(tab)
  expect lifts(tab) == ["Row 3, column 2: waist"] and crossed(tab) == ["", "", "", ""]
  expect remark(tab)
    == "Up it goes! That isn’t D, so it has to be B. You’d struck that out, so I’ve cleared the strikes."
  expect tab.is_enabled("Lift the spell, 2 left")
}

test "a lift keeps its height after rubbing out, after a reload and in another tab" {
  (tab, other) = (open_day(:friday), open_day(:friday))
  tab.click(square(13))
  type_keys(tab, "HOUR")
  lift_and_wait(tab)
  expect tab.attribute(css("#square-11 .scraps path"), "d") == path(strokes_of('O'))

  rub_out(tab)
  tab.reload()
  for it in [tab, other] {
    expect board(it) == ".".repeat(21) and lifts(it) == ["Row 3, column 4: head"]
    expect it.is_enabled("Lift the spell, 2 left")
  }
}

test "a double click spends one lift" {
  tab = open_tab("/")
  tab.double_click(css(".lift"))
  expect squares_with(tab, "lifted") == [1]
}

test "a lift isn't spent when only the S is left" {
  tab = open_tab("/")
  type_keys(tab, "BOAWAITABLEYE")
  lift(tab)
  expect remark(tab).starts_with("Save it!") and tab.is_enabled("Lift the spell, 3 left")
}

test "rubbing out asks first, and doesn't give lifts back" {
  tab = open_tab("/")
  expect tab.is_disabled("Rub out every letter")
  type_keys(tab, "BOA")
  lift(tab)
  tab.click("Rub out every letter")
  type_keys(tab, "W")
  tab.click("Keep them")
  expect board(tab) == "BOA..........."

  rub_out(tab)
  type_keys(tab, "D")
  expect board(tab) == "D............." and tab.is_enabled("Lift the spell, 2 left")
}

test "the largest board can be won, and all of it rubbed out" {
  tab = open_day(:sunday)
  type_keys(tab, answer_of(:sunday))
  expect tab.is_visible("12 words restored from the soles up, with no lifts.")
  rub_out(tab)
  expect board(tab) == ".".repeat(24)
}

test "going back while the question is open doesn't rub out another day" {
  tab = open_tab("/")
  type_keys(tab, "BOA")
  tab.click("Tuesday, Mar 2")
  type_keys(tab, "A")
  tab.click("Rub out every letter")
  tab.back()
  if tab.is_visible("Rub out") { tab.click("Rub out") }
  expect board(tab) == "BOA..........."
}

fn expect_lift_fits(tab: BrowserTab, width: Int, height: Int) {
  tab.resize(width, height)
  expect not tab.overflows_horizontally(css("html"))
  button = tab.bounding_box(css(".lift"))
  parts = tab.bounding_boxes(css(".lift > span:first-child, .lift svg"))
  expect parts.size == 4 and tab.texts(css(".lift")) == ["Lift the spell"]
  for box in parts {
    expect box.x >= button.x + 8.0 and box.x + box.width <= button.x + button.width - 8.0
    expect box.y >= button.y + 8.0 and box.y + box.height <= button.y + button.height - 8.0
  }
}

test "the lift button's label and its three stars fit inside it on phones and small tablets" {
  set_time_limit(2m)
  tab = open_day(:sunday)
  for size in [
    (320, 568), (359, 568), (360, 640), (740, 360), (744, 1133), (768, 1024), (800, 1280),
  ] {
    expect_lift_fits(tab, size.0, size.1)
  }
}

// The page grows no wider after 1,024.
test "they fit at every width" {
  set_time_limit(5m)
  from = 320 + 180 * each(0..4)
  tab = open_day(:sunday)
  for width in from..from + 180 { expect_lift_fits(tab, width, 640) }
}
