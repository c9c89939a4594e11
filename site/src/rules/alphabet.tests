import math

// Points all along a letter's lines, in its own units, and about a twentieth apart. Tests
// compare the ink with these, so they owe nothing to how a letter is cut into strokes.
pub fn points_along(letter: Letter) -> List<(F64, F64)> {
  outline(letter).flat_map(line => {
    steps = match line {
      :straight(a, b) | :bend(a, b) => 20 * ((a.x - b.x).abs() + (a.y - b.y).abs())
    }

    List.filled_by(steps + 1, step => along(line, F64(step) / F64(steps)))
  })
}

fn along(line: Line, part: F64) -> (F64, F64) {
  angle = part * math.pi / 2.0
  match line {
    :straight(from, to) => between(from, to, part, part)
    :bend(level, upright) => between(level, upright, angle.sin(), 1.0 - angle.cos())
  }
}

fn between(from: Point, to: Point, across: F64, up: F64) -> (F64, F64) {
  (F64(from.x) + F64(to.x - from.x) * across, F64(from.y) + F64(to.y - from.y) * up)
}
