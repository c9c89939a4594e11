import test_tabs { css, open_tab }

with test_tabs

test "Saturday's squares are in their places, with the mist at each one's height" {
  set_time_limit(2m)
  tab = open_tab("/?day=2027-03-06")
  board = tab.bounding_box(css(".board"))
  mists = tab.bounding_boxes(css(".mist"))
  var rows: List<List<Text>> = List.filled(6, List.filled(6, "-"))
  for i, box in tab.bounding_boxes(css(".square")) {
    row = whole((box.y - board.y) * 6.0 / board.height)
    column = whole((box.x - board.x) * 6.0 / board.width)
    rows[row][column] = "{whole(21.3 - 25.0 * mists[i].height / box.height)}"
  }

  expect rows.map(row => row.join(" ")) == [
    "- - - 2 2 2",
    "- - 11 2 2 2",
    "- - 2 2 2 2",
    "2 2 2 2 - -",
    "2 2 2 2 - -",
    "2 2 2 - - -",
  ]
}

fn whole(number: F64) -> Int { number.round().to_int() else panic("it isn't a number") }
