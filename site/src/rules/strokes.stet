// Cuts the lines of a letter into strokes, each of which lies between two notches.
//
// The same ink always gives the same strokes, whichever way it was drawn and whatever longer line
// it's part of. That's what lets the game compare letters by comparing their strokes.
import ./height { Height, bottom_of, full_height, top_of }

// A stroke's coordinates are in hundredths of a letter's unit.
pub const scale = 100

// Here y is measured up from the ground.
pub data Point { x: Int, y: Int }

// A bend is a quarter of an ellipse, which is level at one end and upright at the other.
pub type Line = straight(from: Point, to: Point) | bend(level: Point, upright: Point)

pub data Curve { radius_x: Int, radius_y: Int, is_clockwise: Bool }

// A stroke runs upward, or to the right if it's level.
pub data Stroke { shows_at: Height, from: Point, to: Point, curve: Curve? = none }

pub fn cut(line: Line) -> List<Stroke> {
  (a, b) = line.ends()
  if a.y == b.y { return cut_bar(min(a.x, b.x), max(a.x, b.x), a.y) }

  var strokes = List<Stroke>()
  for height in 1..=full_height {
    bottom = max(min(a.y, b.y), bottom_of(height))
    top = min(max(a.y, b.y), top_of(height))
    if bottom >= top { continue }
    (from, to) = (line.point_at(bottom), line.point_at(top))
    strokes.push(Stroke { shows_at: height, from, to, curve: line.curve() })
  }

  strokes
}

// A level line is cut into strokes that are one unit long. One that lies on a notch shows with it,
// since the mist's edge is drawn a little above the notch.
fn cut_bar(left: Int, right: Int, y: Int) -> List<Stroke> {
  var shows_at: Height = 1
  while shows_at < full_height and top_of(shows_at) < y { shows_at += 1 }
  List.filled_by(right - left, step => {
    from = Point { x: (left + step) * scale, y: y * scale }
    Stroke { shows_at, from, to: Point { ..from, x: from.x + scale } }
  })
}

fn Line.ends(self) -> (Point, Point) {
  match self {
    :straight(a, b) | :bend(a, b) => (a, b)
  }
}

// Where a line that isn't level is `y` units above the ground.
fn Line.point_at(self, y: Int) -> Point {
  (a, b) = @ends()
  across = (b.x - a.x) * scale
  offset = match self {
    :straight(_, _) => (across * (y - a.y)).floor_div(b.y - a.y)
    :bend(_, _) => {
      sine = F64(b.y - y) / F64(b.y - a.y)
      (F64(across) * (1.0 - sine * sine).sqrt()).round().to_int() else panic("y is off the bend")
    }
  }

  Point { x: a.x * scale + offset, y: y * scale }
}

fn Line.curve(self) -> Curve? {
  :bend(level, upright) = self else return none
  Curve {
    radius_x: (upright.x - level.x).abs() * scale,
    radius_y: (upright.y - level.y).abs() * scale,
    is_clockwise: upright.x < level.x,
  }
}

// The `d` of an SVG path. SVG's y points down, so a letter stands on 0 and rises into the
// negatives.
pub fn path(strokes: [Stroke]) -> Text { strokes.map(stroke => stroke.path()).join("") }

fn Stroke.path(self) -> Text {
  command = match @curve {
    some(curve) =>
      "A{curve.radius_x} {curve.radius_y} 0 0 {if curve.is_clockwise { 1 } else { 0 }} "
    none => "L"
  }

  "M{@from.x} {-@from.y}{command}{@to.x} {-@to.y}"
}
