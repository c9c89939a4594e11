// Which letters each square could still be. A lift counts these, and the player is never told them.
import ./alphabet { Letter, letters }
import ./game { Game }
import ./grid { Slot }
import ./lookalikes { look_alike }
import ./solver
import ./word_list { Word, words }

// The claims go by these spec functions, which the code doesn't use.

// Whether a letter has the feet that now show, and agrees with a right letter that's been entered.
spec fn suits(game: Game, square: Int, letter: Letter) -> Bool {
  right = game.puzzle.answer[square]
  look_alike(right, letter, game.puzzle.heights[square])
    and (game.entries[square] != right or letter == right)
}

spec fn word_fits(game: Game, slot: Slot, word: Word) -> Bool {
  word.size == slot.squares.size
    and every i, square in slot.squares { suits(game, square, word[i]) }
}

// Whether a word that fits has this letter there, both across and down.
spec fn is_still_possible(game: Game, square: Int, letter: Letter) -> Bool {
  suits(game, square, letter) and every slot in game.puzzle.grid.slots {
    every i, it in slot.squares {
      if it == square {
        any word in words { word_fits(game, slot, word) and word[i] == letter }
      }
    }
  }
}

spec fn words_leave_doubt(game: Game) -> Bool {
  any square in 0..game.entries.size {
    letters.count(letter => is_still_possible(game, square, letter)) >= 2
  }
}

pub spec fn counted(game: Game, square: Int) -> List<Letter> {
  if words_leave_doubt(game) {
    letters.filter(letter => is_still_possible(game, square, letter))
  } else {
    letters.filter(letter => suits(game, square, letter))
  }
}

// Each square's letters that are still possible. If no square has two, the player may simply not
// have thought of a word, so it's each square's lookalikes instead.
pub fn letters_to_count(game: Game) -> List<List<Letter>> {
  claim result.size == game.entries.size
  claim every square, found in result { found == counted(game, square) }

  // A square's own letter is never ruled out, and no other is counted once it's been entered.
  claim every square, letter in game.puzzle.answer {
    result[square].has(letter) and (game.entries[square] != letter or result[square].size == 1)
  }

  alike = game.squares().map(square => lookalikes_left(game, square))
  possible = game.squares().map(square => still_possible(square, game.puzzle.grid.slots, alike))
  if possible.any(it => it.size > 1) { possible } else { alike }
}

// A square could be any of its lookalikes, until the player has put its own letter back.
fn lookalikes_left(game: Game, square: Int) -> List<Letter> {
  if game.is_restored(square) { [game.puzzle.answer[square]] } else { game.puzzle.options[square] }
}

fn still_possible(square: Int, slots: [Slot], options: [List<Letter>]) -> List<Letter> {
  var possible = copy options[square]
  for slot in slots {
    position = slot.squares.find(square) else continue
    fitting = solver.candidates(slot.squares, options, words)
    possible.retain(letter => fitting.any(word => word[position] == letter))
  }

  possible
}
