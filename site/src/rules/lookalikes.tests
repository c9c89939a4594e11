import ./alphabet { points_along, spell }
import ./height { top_of }
import ./strokes { Point }

fn groups(height: Height) -> Text {
  families(height).filter(it => it.size > 1).map(it => spell(it)).join(" ")
}

test "each notch tells more letters apart" {
  expect groups(1) == "AHKMNRX CGJOSU ELZ ITY BD FP"
  expect groups(2) == "AHKMNR CGJOSU ELZ ITY BD FP"
  expect groups(3) == "AHKMNR CGJOSU ITY BD EL FP"
  expect groups(4) == "CGJOSU AHMNR ITY BD EL FP"
  expect groups(5) == "CGJOU AHMR ITY BD EL FP"
  expect groups(6) == "GJOU AHM ITY BD EL FP"
  expect groups(7) == "GOU ITY BD EL FP HM"
  expect groups(8) == "IT OU"
  expect groups(9) == "IT OU"
  expect groups(10) == ""
}

test "every letter is in just one family" {
  expect families(each(1..=10)).flat_map(it => it).sorted() == letters
}

// The distance to a stroke's chord, which is close enough for an arc this short.
fn distance(point: Point, stroke: Stroke) -> F64 {
  (dx, dy) = (F64(stroke.to.x - stroke.from.x), F64(stroke.to.y - stroke.from.y))
  (x, y) = (F64(point.x - stroke.from.x), F64(point.y - stroke.from.y))
  along = ((x * dx + y * dy) / (dx * dx + dy * dy)).clamp(0.0, 1.0)
  (x - along * dx).hypot(y - along * dy)
}

fn furthest_stray(ink: [Stroke], other: [Stroke]) -> F64 {
  var furthest = 0.0
  for stroke in ink {
    for end in [stroke.from, stroke.to] {
      var nearest = 1e9
      for near in other { nearest = min(nearest, distance(end, near)) }
      furthest = max(furthest, nearest)
    }
  }

  furthest
}

// This measures the ink, and so doesn't depend on how it was cut into strokes.
test "lookalikes cover the same ground, and other letters differ by over half a unit" {
  height: Height = each(1..=10)
  for i, a in letters {
    for b in letters[..i] {
      (first, second) = (feet(a, height), feet(b, height))
      gap = max(furthest_stray(first, second), furthest_stray(second, first))
      if look_alike(a, b, height) { expect gap < 1.0 } else { expect gap > 50.0 }
    }
  }
}

// On the board, the mist's edge is 0.7 units above the notch, and the pen is 1.7 wide.
test "all of a typed letter that's below the mist's edge touches the feet that showed" {
  height: Height = each(1..=10)
  straying = letters.filter(letter => {
    shown = feet(letter, height)
    points_along(letter).any(((x, y)) => {
      point = Point { x: hundredths(x), y: hundredths(y) }
      y < F64(top_of(height)) + 0.7 and shown.all(stroke => distance(point, stroke) > 170.0)
    })
  })

  // Three letters' tips hang down to the shoulders. No puzzle goes that high, and no lift stops
  // there, since they tell no more letters apart than the waist does.
  expect spell(straying) == if height == 9 { "CGS" } else { "" }
}

fn hundredths(units: F64) -> Int {
  (units * 100.0).round().to_int() else panic("it isn't a number")
}
