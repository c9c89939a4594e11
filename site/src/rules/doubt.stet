// Which letters each square could still be. A lift counts these, and the player is never told them.
import ./alphabet { Letter, letters }
import ./game { Game }
import ./grid { Slot }
import ./lookalikes { look_alike }
import ./solver
import ./word_list { Word, words }

// The claims go by these spec functions, which the code doesn't use.

// Whether a letter has the feet that now show, and is either the right one or a wrong one that the
// player hasn't ruled out, by striking it or by entering the right one.
spec fn suits(game: Game, square: Int, letter: Letter) -> Bool {
  right = game.puzzle.answer[square]
  look_alike(right, letter, game.puzzle.heights[square])
    and (letter == right
      or (game.entries[square] != right and not game.strikes[square].has(letter)))
}

spec fn word_fits(game: Game, slot: Slot, word: Word) -> Bool {
  word.size == slot.squares.size
    and every i, square in slot.squares { suits(game, square, word[i]) }
}

spec fn slot_allows(game: Game, slot: Slot, square: Int, letter: Letter) -> Bool {
  every i, it in slot.squares {
    if it == square {
      any word in words { word_fits(game, slot, word) and word[i] == letter }
    }
  }
}

// Whether a word that fits has this letter there, both across and down.
spec fn is_still_possible(game: Game, square: Int, letter: Letter) -> Bool {
  opaque

  suits(game, square, letter)
    and every slot in game.puzzle.grid.slots { slot_allows(game, slot, square, letter) }
}

spec fn words_leave_doubt(game: Game) -> Bool {
  any square in 0..game.entries.size {
    letters.count(letter => is_still_possible(game, square, letter)) >= 2
  }
}

pub spec fn counted(game: Game, square: Int) -> List<Letter> {
  opaque

  require 0 <= square < game.entries.size
  claim every letter in result { suits(game, square, letter) }

  // The first letter isn't repeated, so if there are two, one of them is wrong.
  claim every i in 1..result.size { result[0] < result[i] }

  if words_leave_doubt(game) {
    letters.filter(letter => is_still_possible(game, square, letter))
  } else {
    letters.filter(letter => suits(game, square, letter))
  }
}

// Each square's letters that are still possible. If no square has two, the player may simply not
// have thought of a word, so it's the lookalikes that each square has left instead.
pub fn letters_to_count(game: Game) -> List<List<Letter>> {
  claim result.size == game.entries.size
  claim every square, found in result { found == counted(game, square) }

  // No wrong letter is counted once it's been struck.
  claim every square, right in game.puzzle.answer {
    every letter in result[square] { letter == right or not game.strikes[square].has(letter) }
  }

  // A square's own letter is never ruled out, and no other is counted once it's been entered.
  claim every square, right in game.puzzle.answer {
    result[square].has(right)
      and every letter in result[square] { game.entries[square] != right or letter == right }
  }

  alike = game.squares().map(square => lookalikes_left(game, square))
  possible = game.squares().map(square => still_possible(game, square, alike))
  prove every square in 0..game.entries.size {
    possible[square].size == letters.count(letter => is_still_possible(game, square, letter))
  }

  prove possible.any(it => it.size > 1) == words_leave_doubt(game)
  if possible.any(it => it.size > 1) { possible } else { alike }
}

// A square could be any of its unstruck lookalikes, until the player has put its own letter back. A
// strike on that letter is ignored.
fn lookalikes_left(game: Game, square: Int) -> List<Letter> {
  require 0 <= square < game.entries.size
  claim result == letters.filter(letter => suits(game, square, letter))
  claim every letter: Letter { result.has(letter) == suits(game, square, letter) }
  claim result.has(game.puzzle.answer[square])

  right = game.puzzle.answer[square]
  unstruck = game.unstruck(square)
  prove every letter: Letter {
    suits(game, square, letter)
      == (letter == right or (not game.is_restored(square) and unstruck.has(letter)))
  }

  letters.filter(
    letter => letter == right or (not game.is_restored(square) and unstruck.has(letter))
  )
}

spec fn are_lookalikes_left(game: Game, alike: [List<Letter>]) -> Bool {
  alike.size == game.entries.size and every square, found in alike {
    every letter: Letter { found.has(letter) == suits(game, square, letter) }
  }
}

fn still_possible(game: Game, square: Int, alike: [List<Letter>]) -> List<Letter> {
  proved require 0 <= square < game.entries.size and are_lookalikes_left(game, alike)
  claim result == letters.filter(letter => is_still_possible(game, square, letter))
  claim result.has(game.puzzle.answer[square])

  allowed = game.puzzle.grid.slots.map(slot => allowed_by(game, slot, square, alike))
  prove every letter: Letter {
    is_still_possible(game, square, letter)
      == (alike[square].has(letter) and allowed.all(it => it.has(letter)))
  }

  prove is_still_possible(game, square, game.puzzle.answer[square])
  kept = alike[square].filter(letter => allowed.all(it => it.has(letter)))
  prove every letter: Letter { kept.has(letter) == is_still_possible(game, square, letter) }
  proof filter_same(
    letters,
    letter => kept.has(letter),
    letter => is_still_possible(game, square, letter),
  )
  letters.filter(letter => kept.has(letter))
}

// The letters that a slot's fitting words have in a square, or any letter if it isn't in the slot.
fn allowed_by(game: Game, slot: Slot, square: Int, alike: [List<Letter>]) -> List<Letter> {
  proved require game.puzzle.grid.slots.has(slot) and are_lookalikes_left(game, alike)
  proved require 0 <= square < game.entries.size
  claim every letter: Letter {
    result.has(letter) == slot_allows(game, slot, square, letter)
  }

  claim result.has(game.puzzle.answer[square])

  position = slot.squares.find(square) else return letters
  prove every i, it in slot.squares { it != square or i == position }
  fitting = solver.candidates(slot.squares, alike, words)
  prove every word in words { fitting.has(word) == word_fits(game, slot, word) }
  found = fitting.map(word => word[position])
  prove every word in fitting { found.has(word[position]) }
  prove every letter in found {
    any word in words { word_fits(game, slot, word) and word[position] == letter }
  }

  // The answer's own word always fits.
  prove every word in words {
    if solver.reads(game.puzzle.answer, slot.squares, word) { word_fits(game, slot, word) }
  }

  found
}
