// The game's own capitals. Each is 12 units wide and 18 tall, and they're built from a few shared
// parts, so that many of them stand alike.
import ./height { Height }
import ./strokes { Line, Point, Stroke }

// A capital, as its ASCII code.
pub type Letter = u8 where 'A' <= it <= 'Z'

pub const letters: List<Letter> = List.filled_by(26, i => Letter('A' + i))

const strokes_by_letter: List<List<Stroke>> = letters.map(it => outline(it).flat_map(strokes.cut))

pub fn strokes_of(letter: Letter) -> [Stroke] { strokes_by_letter[letter - 'A'] }

// The strokes that the spell has missed. The page draws just these.
pub fn feet(letter: Letter, height: Height) -> List<Stroke> {
  claim every stroke: Stroke {
    result.has(stroke) == (strokes_of(letter).has(stroke) and stroke.shows_at <= height)
  }

  strokes_of(letter).filter(stroke => stroke.shows_at <= height)
}

pub fn spell(word: [Letter]) -> Text { word.map(letter => "{Char(letter)}").join("") }

const left_stem = lines([(0, 0), (0, 18)])
const right_stem = lines([(12, 0), (12, 18)])
const floor = lines([(0, 0), (12, 0)])
const roof = lines([(0, 18), (12, 18)])
const bowl = bend((5, 0), (0, 4)) + lines([(5, 0), (7, 0)]) + bend((7, 0), (12, 4))
const dome = bend((5, 18), (0, 14)) + lines([(5, 18), (7, 18)]) + bend((7, 18), (12, 14))
const crescent = bowl + lines([(0, 4), (0, 14)]) + dome
const spine = lines([(12, 4), (12, 6)]) + bend((6, 9), (12, 6)) + bend((6, 9), (0, 14))
const boot = left_stem + lines([(0, 0), (7, 0)]) + bend((7, 0), (12, 4))
const arms = roof + lines([(0, 10), (9, 10)])
const head = lines([(0, 10), (7, 10)]) + bend((7, 10), (12, 14)) + shoulder
const shoulder = lines([(0, 18), (7, 18)]) + bend((7, 18), (12, 14))

table outline(letter: Letter) -> List<Line> {
  'A' => lines([(0, 0), (0, 14)]) + dome + lines([(12, 0), (12, 14)]) + lines([(0, 7), (12, 7)])
  'B' => boot + lines([(12, 4), (12, 7)]) + bend((7, 10), (12, 7)) + head
  'C' => crescent + lines([(12, 4), (12, 5)])
  'D' => boot + lines([(12, 4), (12, 14)]) + shoulder
  'E' => left_stem + floor + arms
  'F' => left_stem + arms
  'G' => crescent + lines([(12, 4), (12, 9), (7, 9)])
  'H' => left_stem + right_stem + lines([(0, 10), (12, 10)])
  'I' => lines([(6, 0), (6, 18)])
  'J' => bowl + lines([(0, 4), (0, 6)]) + lines([(12, 4), (12, 18), (6, 18)])
  'K' => left_stem + lines([(12, 0), (12, 3), (4, 10), (12, 18)]) + lines([(0, 10), (4, 10)])
  'L' => left_stem + floor
  'M' => left_stem + right_stem + lines([(0, 18), (6, 8), (12, 18)])
  'N' => left_stem + right_stem + lines([(0, 16), (12, 4)])
  'O' => crescent + lines([(12, 4), (12, 14)])
  'P' => left_stem + head
  'Q' => crescent + lines([(12, 4), (12, 14)]) + lines([(7, 6), (13, 0)])
  'R' => left_stem + head + lines([(12, 0), (12, 5), (6, 10)])
  'S' => bowl + spine + dome
  'T' => lines([(6, 0), (6, 18)]) + roof
  'U' => bowl + lines([(0, 4), (0, 18)]) + lines([(12, 4), (12, 18)])
  'V' => lines([(0, 18), (0, 11), (6, 0), (12, 11), (12, 18)])
  'W' => lines([(0, 18), (2, 0), (6, 11), (10, 0), (12, 18)])
  'X' => lines([(0, 0), (0, 1), (12, 17), (12, 18)]) + lines([(12, 0), (12, 1), (0, 17), (0, 18)])
  'Y' => lines([(6, 0), (6, 8)]) + lines([(0, 18), (6, 8), (12, 18)])
  'Z' => floor + lines([(0, 0), (0, 2), (12, 16), (12, 18)]) + roof
}

fn lines(corners: [(Int, Int)]) -> List<Line> {
  List.filled_by(corners.size - 1, i => Line.straight(point(corners[i]), point(corners[i + 1])))
}

fn bend(level: (Int, Int), upright: (Int, Int)) -> List<Line> {
  [:bend(point(level), point(upright))]
}

fn point(at: (Int, Int)) -> Point { Point { x: at.0, y: at.1 } }
