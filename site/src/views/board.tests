import json
import test_tabs { css }
import ../player { open_day }
import ../rules/progress { Progress }
import ../saves { store_save }

with test_tabs

test "Saturday's squares are in their places, with the mist at each one's height" {
  set_time_limit(2m)
  tab = open_day(:saturday)
  board = tab.bounding_box(css(".board"))
  mists = tab.bounding_boxes(css(".mist"))
  var rows: List<List<Text>> = List.filled(6, List.filled(6, "-"))
  for i, box in tab.bounding_boxes(css(".square")) {
    row = whole((box.y - board.y) * 6.0 / board.height)
    column = whole((box.x - board.x) * 6.0 / board.width)
    rows[row][column] = "{whole(21.3 - 25.0 * mists[i].height / box.height)}"
  }

  expect rows.map(row => row.join(" ")) == [
    "- - - 2 2 2",
    "- - 11 2 2 2",
    "- - 2 2 2 2",
    "2 2 2 2 - -",
    "2 2 2 2 - -",
    "2 2 2 - - -",
  ]
}

// Sunday's first M, first O and last T are lifted to one height, and each has a letter struck.
fn lifted_to(height: Int) -> Progress {
  var strikes: List<Text> = List.filled(24, "")
  (strikes[0], strikes[1], strikes[21]) = ("H", "U", "I")
  Progress {
    fingerprint: "960015ea",
    entries: "",
    lifted: [0, 1, 21],
    heights: [height, height, height],
    strikes,
    is_solved: false,
  }
}

test "small letters can be read at any height, in the mist and clear of the square's number" {
  set_time_limit(2m)
  tab = open_day(:sunday)
  tab.resize(each(360, 1280), 640)
  for height in 1..=9 {
    store_save(tab, "2027-03-07", json.encode(lifted_to(height)))
    for square in if height < 8 { [0, 1, 21][..] } else { [1, 21][..] } {
      mist = tab.bounding_box(css("#square-{square} .mist"))
      number = tab.bounding_box(css("#square-{square} small"))
      for box in tab.bounding_boxes(css("#square-{square} .unstruck b")) {
        expect box.x >= mist.x and box.x + box.width <= mist.x + mist.width
        expect box.y >= mist.y and box.y + box.height <= mist.y + mist.height
        expect not box.overlaps(number)

        // A letter's box is 0.95 of its font's size across, so this is a font of 9 pixels.
        expect box.width >= 8.55
      }
    }
  }
}

fn whole(number: F64) -> Int { number.round().to_int() else panic("it isn't a number") }
