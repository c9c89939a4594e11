import ./alphabet { letters, spell }
import ./grid { Direction }
import ./samples { game_of, game_on, struck, typed, web_and_box }
import ./week { Weekday }
import ./word_list { words }

fn options_of(game: Game) -> Text { game.puzzle.options.map(it => spell(it)).join(" ") }

test "each lift goes to the most doubtful square, and a fourth is refused" {
  var game = web_and_box()
  expect options_of(game) == "W ELZ BD CGJOSU X"
  expect lift(edit game)?.square == 3
  expect options_of(game) == "W ELZ BD GOU X"
  expect game.puzzle.heights[3] == 7

  // Two squares have three letters now, and the E hasn't been lifted yet.
  expect lift(edit game)?.square == 1
  expect lift(edit game)?.square == 3
  expect options_of(game) == "W EL BD OU X"
  expect lift(edit game) is none
}

test "a lift passes over a right letter, but not over a wrong one" {
  var right = typed(web_and_box(), "...O."), wrong = typed(web_and_box(), "...U.")
  expect lift(edit right)?.square == 1
  expect lift(edit wrong)?.square == 3
}

test "a tie goes to the smaller lift, and I and T need the whole letter" {
  // The I and the E each need one notch, but the I has more lookalikes.
  var game = game_of(".....", "VIXEN", 7)
  expect lift(edit game)?.square == 1
  expect options_of(game) == "V IT X EL N"
  expect lift(edit game)?.square == 3
  expect lift(edit game)?.square == 1
  expect game.puzzle.heights == [7, 10, 7, 8, 7]

  // Neither has been lifted, and the E loses the Z two notches up, long before the I loses the Y.
  var soles = typed(game_of(".....", "VIXEN", 1), "V.X.N")
  expect lift(edit soles)?.square == 3
}

test "no lift is spent if the feet already settle every square that's left" {
  var game = typed(web_and_box(), ".EBO.")
  expect lift(edit game) is none
  expect game.lifts_left() == 3
}

test "no lift is spent once every wrong letter is struck, but one is if a right letter is" {
  var settled = struck(typed(web_and_box(), ".E.O."), 2, "D")
  var mistaken = struck(typed(web_and_box(), ".E.O."), 2, "B")
  expect lift(edit settled) is none and settled.lifts_left() == 3
  expect lift(edit mistaken) == Lift { square: 2, has_cleared: true }
  expect spell(mistaken.unstruck(2)) == "B"
}

// A plain model of a lift. It tries every word in each slot, and every height in each square.
fn model_possible(game: Game, square: Int) -> List<Letter> {
  puzzle = game.puzzle
  var found = Set<(Direction, Letter)>()
  for slot in puzzle.grid.slots {
    position = slot.squares.find(square) else continue
    var fitting = words.filter(word => word.size == slot.squares.size)
    for i, it in slot.squares {
      fitting.retain(
        word => puzzle.options[it].has(word[i]) and not is_struck_wrong(game, it, word[i])
      )
      if game.entries[it] == puzzle.answer[it] {
        fitting.retain(word => game.entries[it] == word[i])
      }
    }

    for word in fitting { found.add((slot.direction, word[position])) }
  }

  letters.filter(letter => found.has((:across, letter)) and found.has((:down, letter)))
}

fn is_struck_wrong(game: Game, square: Int, letter: Letter) -> Bool {
  game.strikes[square].has(letter) and letter != game.puzzle.answer[square]
}

fn model_lift(game: Game) -> (Int, Height)? {
  puzzle = game.puzzle
  possible = game.squares().map(square => model_possible(game, square))
  alike = game.squares().map(square => {
    puzzle.options[square].filter(it => not is_struck_wrong(game, square, it))
  })

  in_doubt = if possible.all(it => it.size < 2) { alike } else { possible }
  var choices = List<(Int, Bool, Int, Int)>()
  for square, letter in puzzle.answer {
    wrong = in_doubt[square].size - 1
    if wrong == 0 or game.entries[square] == letter { continue }
    var height = puzzle.heights[square]
    while 2 * in_doubt[square].count(it => not look_alike(letter, it, height)) < wrong {
      height += 1
    }

    choices.push((-wrong, game.lifted.has(square), height - puzzle.heights[square], square))
  }

  (_, _, notches, best) = try choices.min()
  (best, puzzle.heights[best] + notches)
}

// The player enters a few letters from the picker before each lift, and strikes a few.
type Picks = List<(u8, u8)> where it.size <= 12
type Turn = (Picks, Picks)

fn picked(game: Game, pick: (u8, u8)) -> (Int, Letter) {
  square = Int(pick.0) % game.entries.size
  options = game.puzzle.options[square]
  (square, options[Int(pick.1) % options.size])
}

test "each lift's square and height are the plain model's" (weekday: Weekday, turns: [Turn; 3]) {
  set_time_limit(2m)
  var game = game_on(weekday)
  for turn in turns {
    for pick in turn.0 {
      (square, letter) = picked(game, pick)
      game.enter(square, letter)
    }

    for pick in turn.1 {
      (square, letter) = picked(game, pick)
      _ = game.strike(square, letter)
    }

    expected = model_lift(game)
    lifted = lift(edit game)
    expect lifted.map(it => (it.square, game.puzzle.heights[it.square])) == expected
  }
}
