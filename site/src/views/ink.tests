// Looks at the pixels that a player sees. `stet test --scripts` runs these, by site/test/ink.sh.
import test_tabs { BoundingBox, BrowserTab, browser_only, css, open_tab, wait }
import ../player { monday, type_keys }
import ../rules/alphabet { Letter, points_along }

port Screenshots {
  // The red, green and blue of each pixel in part of a screenshot, a row at a time.
  crop(name: Str, left: Int, top: Int, width: Int, height: Int) -> List<u8>
}

with test_tabs
with Screenshots = process("read_screenshot.mjs")

const pixel_ratio = 3.0

// The part of the window that one element covers.
data Picture { left: Int, top: Int, width: Int, bytes: List<u8> }

fn pixel(position: F64) -> Int {
  (position * pixel_ratio).floor().to_int() else panic("it isn't a number")
}

fn photograph(tab: BrowserTab, selector: Str, name: Str) -> Picture {
  tab.screenshot(name)
  cut_out(tab, selector, name)
}

// Reads part of a screenshot that has already been taken.
fn cut_out(tab: BrowserTab, selector: Str, name: Str) -> Picture {
  box = tab.bounding_box(css(selector))
  (left, top, width) = (pixel(box.x), pixel(box.y), pixel(box.width))
  Picture { left, top, width, bytes: Screenshots.crop(name, left, top, width, pixel(box.height)) }
}

// `across` and `down` go from 0 to 1 over the box.
fn Picture.color(self, box: BoundingBox, across: F64, down: F64) -> (u8, u8, u8) {
  column = pixel(box.x + across * box.width) - @left
  row = pixel(box.y + down * box.height) - @top
  at = 3 * (row * @width + column)
  (@bytes[at], @bytes[at + 1], @bytes[at + 2])
}

// The places to look at, in and around a letter. They're a third of a unit apart.
const spots: List<(F64, F64)> =
  List.filled_by(46 * 61, i => (F64(i % 46) / 3.0 - 1.3, F64(i / 46) / 3.0 - 1.3))

fn distance(x: F64, y: F64, points: [(F64, F64)]) -> F64 {
  var nearest = 1e9
  for point in points {
    (dx, dy) = (point.0 - x, point.1 - y)
    nearest = min(nearest, dx * dx + dy * dy)
  }

  nearest.sqrt()
}

// Chromium shifts a drawing to whole pixels, so a spot isn't judged within one pixel of an edge.
// This is that pixel in a letter's units, in a box that's `units` tall.
fn blur(box: BoundingBox, units: F64) -> F64 { units / box.height }

// The spots where a square isn't dark on its letter's lowest `top` units, or isn't light elsewhere.
fn flaws(picture: Picture, box: BoundingBox, letter: Letter, top: Int) -> List<(F64, F64)> {
  feet = points_along(letter).filter(point => point.1 < F64(top))
  margin = blur(box, 25.0)
  expect margin < 0.5
  spots.filter(((x, y)) => {
    // The pen reaches 0.85 from a line, and the mist hangs 0.7 above the top.
    depth = min(0.85 - distance(x, y, feet), F64(top) + 0.7 - y)
    (red, green, blue) = picture.color(box, (x + 6.5) / 25.0, (22.0 - y) / 25.0)
    brightness = max(red, max(green, blue))
    if depth > margin { return brightness > 90 }

    // Apart from the number in its corner, the darkest other thing in a square is a lifted hem.
    is_in_corner = x < 4.0 and y > 15.0
    depth < -margin and brightness < 150 and not is_in_corner
  })
}

// `tops` has how many units of each square's letter should show.
fn flawed_squares(tab: BrowserTab, name: Str, answer: Str, tops: [Int]) -> List<Text> {
  picture = photograph(tab, ".board", name)
  boxes = tab.bounding_boxes(css(".square"))
  expect boxes.size == answer.size
  var found = List<Text>()
  for square, box in boxes {
    (x, y) = flaws(picture, box, Letter(answer[square]), tops[square]).first() else continue
    found.push("square {square} at {x.to_fixed(1)}, {y.to_fixed(1)}")
  }

  found
}

fn open_day(day: Int, width: Int = 1280) -> BrowserTab {
  tab = open_tab("/?day=2027-03-0{day}")
  tab.resize(width, 900, pixel_ratio: pixel_ratio)
  tab
}

const week: List<(Text, Int)> = [
  (monday, 7),
  ("AMPDOEOWNERARELAD", 6),
  ("CABBORETRUCEAIRSNET", 5),
  ("ORBAURAFLAMEEVENSEND", 4),
  ("CAMPALOESNOOPHOURENDS", 3),
  ("MAPMULLONLYCHICRUSHYET", 2),
  ("MOPONESMUNCHSNOUTYOGATEN", 1),
]

test "each day's ink is its answer up to that day's height, and nothing above" {
  browser_only()
  set_time_limit(5m)
  day = each(1..=7)
  (answer, top) = week[day - 1]
  var tops = List.filled(answer.size, top)
  if day == 6 { tops[3] = 11 }  // Saturday's second M has extra height.
  expect flawed_squares(open_day(day), "ink-{day}", answer, tops) == []
}

test "a lift uncovers more ink in its own square, on a phone too" {
  browser_only()
  set_time_limit(5m)
  width = each(1280, 390)
  tab = open_day(7, width: width)
  var tops = List.filled(24, 1)
  for lift in [(20, 5), (7, 6), (12, 5)] {
    tab.click(css(".lift"))
    wait(1s)
    tops[lift.0] = lift.1
    expect flawed_squares(tab, "ink-lifted-{width}", week[6].0, tops) == []
  }
}

test "the feet still show through a right, a lookalike or a wrong letter" {
  browser_only()
  set_time_limit(2m)
  tab = open_day(1)
  type_keys(tab, "BUX")
  wait(1s)
  expect flawed_squares(tab, "ink-typed", monday, List.filled(14, 7)) == []
}

test "the alphabet's letters are gold up to the day's height, and violet above" {
  browser_only()
  set_time_limit(2m)
  tab = open_day(3)
  picture = photograph(tab, ".families", "ink-alphabet")
  boxes = tab.bounding_boxes(css(".families svg"))
  for i, byte in "CGJOUAHMRITYBDELFPKNQSVWXZ".bytes {
    whole = points_along(Letter(byte))
    feet = whole.filter(point => point.1 < 5.0)
    margin = blur(boxes[i], 21.0)
    expect margin < 0.9
    wrong = spots.filter(((x, y)) => {
      (red, _, blue) = picture.color(boxes[i], (x + 1.5) / 16.0, (19.5 - y) / 21.0)
      (to_feet, to_letter) = (distance(x, y, feet), distance(x, y, whole))

      // The pen reaches 1.2 from a line of the feet, and 1.05 from the rest.
      (to_feet < 1.2 - margin and not (red > 200 and blue < 130))
        or (to_letter < 1.05 - margin and to_feet > 1.2 + margin and not (red < 200 and blue > 170))
        or (to_letter > 1.2 + margin and not (red < 80 and blue < 110))
    })

    expect (Char(byte), wrong.first()) == (Char(byte), none)
  }
}

fn Picture.lightness(self, box: BoundingBox, across: F64, down: F64) -> Int {
  (red, green, blue) = @color(box, across, down)
  (2 * Int(red) + 7 * Int(green) + Int(blue)) / 10
}

// site/test/high_contrast.sh runs this in the high-contrast themes too.
test "all the feet on the page stand out from what's behind them" {
  browser_only()
  set_time_limit(2m)
  tab = open_day(1)
  type_keys(tab, "B")
  wait(1s)
  tab.screenshot("ink-contrast")

  // Each part of the page, its drawings, and how far down in one of them its letter stands.
  for part in [
    (".board", ".scraps", 0.88), (".reels", "svg", 0.93), (".families", "svg", 0.93),
    ("nav", ".lettering svg", 0.93), ("h1", "svg", 0.93),
  ] {
    (selector, drawings, ground) = part
    picture = cut_out(tab, selector, "ink-contrast")
    faint = tab.bounding_boxes(css("{selector} {drawings}")).count(box => {
      row = List.filled_by(40, i => picture.lightness(box, 0.1 + F64(i) / 45.0, ground)).sorted()
      row[39] - row[0] < 128
    })

    expect (selector, faint) == (selector, 0)
  }
}
