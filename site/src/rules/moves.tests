import ./lifts { lift }
import ./samples { struck, typed, web_and_box }

type Square = Int where 0 <= it < 5
type Press = enter(Square, u8) | delete(Square) | strike(Square, u8) | rub_out | lift | undo | redo

fn lookalike(game: Game, square: Int, nth: u8) -> Letter {
  game.puzzle.options[square][Int(nth) % game.puzzle.options[square].size]
}

// A plain model keeps whole games. This gives each square's letter and unstruck lookalikes in one
// of those, now that the mist is where it is.
fn as_it_comes_back(earlier: Game, now: Game) -> List<(Letter?, List<Letter>)> {
  now.squares().map(square => {
    options = now.puzzle.options[square]
    left = options.filter(it => not earlier.strikes[square].has(it))
    (earlier.entries[square], if left.is_empty() { options } else { left })
  })
}

data Turn { before: Game, after: Game, cursor: Cursor }

test "Undo and Redo agree with a plain model, whatever lifts come between" (presses: List<Press>) {
  var game = web_and_box(), moves = Moves()
  var done = List<Turn>(), undone = List<Turn>()
  for i, press in presses {
    (before, cursor) = (copy game, Cursor { square: i % 5 })
    expect moves.can_undo(game) == (not done.is_empty() and not game.is_solved())
    expect moves.can_redo(game) == (not undone.is_empty() and not game.is_solved())
    match press {
      :enter(square, nth) => game.enter(square, lookalike(game, square, nth))
      :delete(square) => game.enter(square, none)
      :strike(square, nth) => _ = game.strike(square, lookalike(game, square, nth))
      :rub_out => game.rub_out()
      :lift => {
        _ = lift(edit game)
        continue
      }
      :undo | :redo => {
        is_undo = press == :undo
        replay = (if is_undo { moves.undo(edit game) } else { moves.redo(edit game) }) else continue
        turn = (if is_undo { done.pop() } else { undone.pop() }) else panic("there was no move")
        expect replay.cursor == turn.cursor
        expect game.squares().map(it => (game.entries[it], game.unstruck(it)))
          == as_it_comes_back(if is_undo { turn.before } else { turn.after }, game)
        if is_undo { undone.push(turn) } else { done.push(turn) }
        continue
      }
    }

    moves.record(before, game, cursor)
    if game != before {
      done.push(Turn { before, after: copy game, cursor })
      undone.clear()
    }
  }
}

test "only the move whose strikes a lift has cleared says so" {
  fresh = web_and_box()
  mistaken = struck(fresh, 2, "B")
  var game = typed(mistaken, "W"), moves = Moves()
  moves.record(fresh, mistaken, Cursor {})
  moves.record(mistaken, game, Cursor {})
  game.lift_at(2, 8)
  replays = [
    moves.undo(edit game),
    moves.undo(edit game),
    moves.redo(edit game),
    moves.redo(edit game),
  ]
  expect replays.filter_map(it => it?.has_cleared) == [false, false, true, false]
}

test "no move is forgotten in a long game" {
  var game = web_and_box(), moves = Moves()
  for i in 0..3000 {
    before = copy game
    game.enter(0, Letter('A' + i % 26))
    moves.record(before, game, Cursor {})
  }

  for _ in 0..3000 { expect moves.undo(edit game) is not none }
  expect game.is_blank() and not moves.can_undo(game)
}
