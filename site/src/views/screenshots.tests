// Helpers for the tests that look at the pixels that a player sees.
import test_tabs { BoundingBox, BrowserTab, css }
import ../player { open_day }
import ../rules/alphabet { Letter, points_along }
import ../rules/week { Weekday }

pub port Screenshots {
  // The red, green and blue of each pixel in part of a screenshot, a row at a time.
  crop(name: Str, left: Int, top: Int, width: Int, height: Int) -> List<u8>
}

const pixel_ratio = 3.0

// The part of the window that one element covers.
pub data Picture { left: Int, top: Int, width: Int, bytes: List<u8> }

fn pixel(position: F64) -> Int {
  (position * pixel_ratio).floor().to_int() else panic("it isn't a number")
}

pub fn photograph(tab: BrowserTab, selector: Str, name: Str) -> Picture {
  tab.screenshot(name)
  cut_out(tab, selector, name)
}

// Reads part of a screenshot that has already been taken.
pub fn cut_out(tab: BrowserTab, selector: Str, name: Str) -> Picture {
  box = tab.bounding_box(css(selector))
  (left, top, width) = (pixel(box.x), pixel(box.y), pixel(box.width))
  Picture { left, top, width, bytes: Screenshots.crop(name, left, top, width, pixel(box.height)) }
}

// `across` and `down` go from 0 to 1 over the box.
pub fn Picture.color(self, box: BoundingBox, across: F64, down: F64) -> (u8, u8, u8) {
  column = pixel(box.x + across * box.width) - @left
  row = pixel(box.y + down * box.height) - @top
  at = 3 * (row * @width + column)
  (@bytes[at], @bytes[at + 1], @bytes[at + 2])
}

// The places to look at, in and around a letter. They're a third of a unit apart.
pub const spots: List<(F64, F64)> =
  List.filled_by(46 * 61, i => (F64(i % 46) / 3.0 - 1.3, F64(i / 46) / 3.0 - 1.3))

pub fn distance(x: F64, y: F64, points: [(F64, F64)]) -> F64 {
  var nearest = 1e9
  for point in points {
    (dx, dy) = (point.0 - x, point.1 - y)
    nearest = min(nearest, dx * dx + dy * dy)
  }

  nearest.sqrt()
}

// Chromium shifts a drawing to whole pixels, so a spot isn't judged within one pixel of an edge.
// This is that pixel in a letter's units, in a box that's `units` tall.
pub fn blur(box: BoundingBox, units: F64) -> F64 { units / box.height }

// The spots where a square isn't dark on its letter's lowest `top` units, or isn't light elsewhere.
fn flaws(picture: Picture, box: BoundingBox, letter: Letter, top: Int) -> List<(F64, F64)> {
  feet = points_along(letter).filter(point => point.1 <= F64(top))
  margin = blur(box, 25.0)
  expect margin < 0.5
  spots.filter(((x, y)) => {
    // The pen reaches 0.85 from a line, and the mist hangs 0.7 above the top.
    depth = min(0.85 - distance(x, y, feet), F64(top) + 0.7 - y)
    (red, green, blue) = picture.color(box, (x + 6.5) / 25.0, (22.0 - y) / 25.0)
    brightness = max(red, max(green, blue))
    if depth > margin { return brightness > 90 }

    // Apart from the number in its corner, the darkest other thing in a square is a lifted hem.
    is_in_corner = x < 4.0 and y > 15.0
    depth < -margin and brightness < 150 and not is_in_corner
  })
}

// `tops` has how many units of each square's letter should show.
pub fn flawed_squares(tab: BrowserTab, name: Str, answer: Str, tops: [Int]) -> List<Text> {
  picture = photograph(tab, ".board", name)
  boxes = tab.bounding_boxes(css(".square"))
  expect boxes.size == answer.size
  var found = List<Text>()
  for square, box in boxes {
    (x, y) = flaws(picture, box, Letter(answer[square]), tops[square]).first() else continue
    found.push("square {square} at {x.to_fixed(1)}, {y.to_fixed(1)}")
  }

  found
}

pub fn open_enlarged(day: Weekday, width: Int = 1280) -> BrowserTab {
  tab = open_day(day)
  tab.resize(width, 900, pixel_ratio: pixel_ratio)
  tab
}
