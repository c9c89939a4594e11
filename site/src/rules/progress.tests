import ./samples { typed, web_and_box }

type Square = Int where 0 <= it < 5
type Move = enter(Square, Letter?) | lift

test "any game comes back as it was saved" (moves: List<Move>) {
  var game = web_and_box()
  puzzle = copy game.puzzle
  for move in moves {
    match move {
      :enter(square, entry) => game.enter(square, entry)
      :lift => _ = game.lift()
    }
  }

  expect resume(puzzle, json.try_decode<Progress>(json.encode(progress_of(game)))) == game
}

test "a save that was edited by hand keeps the parts that make sense" {
  fresh = web_and_box()
  odd = Progress { ..progress_of(fresh), entries: "Wé?XYZ", lifted: [-1, 5, 1, 2, 3, 4] }
  game = resume(fresh.puzzle, odd)
  expect progress_of(game).entries == "W...X" and game.lifted == [1, 2, 3]
}

test "another puzzle's save is ignored" {
  other = Progress { ..progress_of(typed(web_and_box(), "WEB")), fingerprint: "0" }
  expect resume(web_and_box().puzzle, other) == web_and_box()
}
