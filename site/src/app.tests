import test_tabs { BrowserTab, css, open_tab }
import ./player {
  board, current_word, open_day, reels, remark, small_letters, square, squares_with, strike,
  type_keys,
}
import ./rules/alphabet { Letter, feet }
import ./rules/strokes { path }

with test_tabs

test "README.md's example can be played as it's shown" {
  tab = open_tab("/?day=2027-03-01")
  expect reels(tab) == ["BD", "GOU", "A"]
  type_keys(tab, "DOA")
  expect squares_with(tab, "unlisted") == [0, 1, 2]
  tab.click(square(0))
  type_keys(tab, "BOA")
  expect current_word(tab) == "4 Across" and reels(tab) == ["W", "A", "ITY", "ITY"]
  for word in ["WAIT", "ABLE", "YES"] { type_keys(tab, word) }
  expect tab.is_visible("The spell is broken")
}

test "the board draws each letter's feet, and nothing above them" {
  tab = open_tab("/")
  expect tab.count(css(".square")) == 14
  expect tab.texts(css(".square small")) == ["1", "2", "3", "4", "5", "6"]

  // The I and T of WAIT and the Y of YES are each one leg, seven units tall.
  leg = List.filled_by(7, y => "M600 {-100 * y}L600 {-100 * (y + 1)}").join("")
  for nth in [6, 7, 12] {
    expect tab.attribute(css(".square:nth-child({nth}) .scraps path"), "d") == leg
  }
}

test "the alphabet is shown in the day's families" {
  tab = open_tab("/")
  families = ".families section:first-child li"
  names = List.filled_by(tab.count(css(families)), i => {
    tab.name_of(css("{families}:nth-child({i + 1}) .lettering"))
  })

  expect names == ["GOU", "ITY", "BD", "EL", "FP", "HM"]
  expect tab.count(css(".families section:last-child li")) == 12

  tab.click("Sunday, Mar 7")
  expect tab.name_of(css("{families}:first-child .lettering")) == "AHKMNRX"
}

test "the families and the days' names are marked up to their own day's height" {
  tab = open_day(:saturday)
  for family in [("section:first-child", Letter('A')), ("section:last-child", Letter('Q'))] {
    first = css(".families {family.0} li:first-child svg:first-child .feet")
    expect tab.attribute(first, "d") == path(feet(family.1, 2))
  }

  for i, initial in "MTWTFSS".bytes {
    first = css(".day:nth-child({i + 2}) .lettering svg:first-child .feet")
    expect tab.attribute(first, "d") == path(feet(Letter(initial), 7 - i))
  }
}

test "the help takes no letters, and typing goes on once it's closed" {
  tab = open_tab("/")
  tab.click("How to play")
  expect tab.has_text(css("dialog"), "B and D have the same feet")
  expect tab.has_text(css("dialog"), "still possible, going by the listed words across and down")
  expect tab.has_text(css("dialog"), "picking a lookalike strikes it out or brings it back")
  expect tab.has_text(css("dialog"), "Undo takes back a move, but never a lift")
  type_keys(tab, "D.")
  tab.press("escape")
  type_keys(tab, "B")
  expect board(tab) == "B............."
}

test "the largest board fits a narrow window, on one screen with its picker" {
  set_time_limit(2m)
  tab = open_tab("/?day=2027-02-28")
  for width in [320, 390, 740] {
    tab.resize(width, 660)
    expect not tab.overflows_horizontally(css("html"))
    (grid, picker) = (tab.bounding_box(css(".board")), tab.bounding_box(css(".picker")))
    expect not grid.overlaps(picker) and picker.y + picker.height - grid.y < 660.0
  }
}

fn expect_on_first_screen(tab: BrowserTab, width: Int, height: Int) {
  expect not tab.overflows_horizontally(css("html"))
  parts = [css("h1"), css(".remark"), css(".board"), css(".picker"), "Strike", "Undo", "Redo"]
  boxes = parts.map(part => tab.bounding_box(part))
  for i, box in boxes {
    expect box.x >= 0.0 and box.x + box.width <= F64(width)
    expect box.y >= 0.0 and box.y + box.height <= F64(height)
    expect not boxes[..i].any(other => other.overlaps(box))
  }

  // Each letter is in the picker, and is still large enough to tap.
  expect not tab.overflows_horizontally(css(".picker"))
  for box in tab.bounding_boxes(css(".reel button")) {
    expect box.width >= 28.0 and box.height >= 32.0 and box.y + box.height <= F64(height)
  }
}

test "Sunday's board and picker, Strike and Undo are all on a phone's first screen" {
  set_time_limit(2m)
  tab = open_day(:sunday)
  tab.resize(360, 640)
  strike(tab, 7, "X")
  expect current_word(tab) == "6 Across" and small_letters(tab, 7) == "AHKMNR"
  expect tab.count(css(".reel button")) == 33

  phones = [(360, 640, 272), (360, 740, 320), (375, 812, 350), (390, 844, 365), (430, 932, 405)]
  for phone in phones {
    (width, height, least_board) = phone
    tab.resize(width, height)
    expect_on_first_screen(tab, width, height)
    expect tab.bounding_box(css(".board")).width >= F64(least_board)
  }
}

// The heights include those on each side of where the buttons go below the board.
test "they fit in between too, with the longest remark, and the board grows with the height" {
  set_time_limit(2m)
  width = each(360, 390, 430)
  tab = open_day(:sunday)
  tab.resize(width, 640)
  expect remark(tab).starts_with("Oops.")
  var least_board = 272.0
  for height in [640, 667, 689, 690, 720, 721, 747, 748, 760, 761, 844, 932] {
    tab.resize(width, height)
    expect_on_first_screen(tab, width, height)

    // A grid's column can come out a 64th of a pixel wider.
    board_width = tab.bounding_box(css(".board")).width.floor()
    expect board_width >= least_board
    least_board = board_width
  }
}

test "clicking and typing at random breaks nothing" {
  set_time_limit(2m)
  tab = open_tab("/")
  tab.run_random_steps(80)
}
