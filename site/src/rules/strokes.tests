fn straight(x1: Int, y1: Int, x2: Int, y2: Int) -> List<Stroke> {
  cut(:straight(Point { x: x1, y: y1 }, Point { x: x2, y: y2 }))
}

test "a slope is cut at each notch that it passes" {
  strokes = straight(0, 6, 6, 12)
  expect strokes.map(it => Int(it.shows_at)) == [7, 8, 9]
  expect path(strokes) == "M0 -600L100 -700M100 -700L500 -1100M500 -1100L600 -1200"
}

test "a bar that lies on a notch shows with it" {
  expect straight(3, 7, 5, 7).map(it => Int(it.shows_at)) == [7, 7]
  expect straight(3, 8, 5, 8).map(it => Int(it.shows_at)) == [8, 8]
  expect straight(3, 0, 4, 0).map(it => Int(it.shows_at)) == [1]
}

test "a bar along the top shows with the whole letter" {
  expect straight(3, 18, 4, 18).map(it => Int(it.shows_at)) == [10]
}

test "a bend is cut into arcs of one ellipse" {
  strokes = cut(:bend(Point { x: 4, y: 0 }, Point { x: 0, y: 2 }))
  expect path(strokes) == "M400 0A400 200 0 0 1 54 -100M54 -100A400 200 0 0 1 0 -200"
}

type Unit = Int where 0 <= it <= 18

test "a line gives the same strokes from either end" (x1: Unit, y1: Unit, x2: Unit, y2: Unit) {
  expect straight(x1, y1, x2, y2) == straight(x2, y2, x1, y1)
}
