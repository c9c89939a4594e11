// What's wrong with the player's letters. This goes only by what they can see for themselves, which
// is the feet and the word list, so it doesn't give the answer away.
import ./game { Game }
import ./grid { Slot }
import ./lookalikes { look_alike }
import ./solver { Filling, fits }
import ./word_list { Word, words }

pub type Verdict = unfinished | wrong_feet | unlisted | plausible

// Whether a square holds a letter that can be told from the answer's, at the height that shows.
spec fn stands_wrong(game: Game, square: Int) -> Bool {
  game.entries[square] is some(letter)
    and not look_alike(game.puzzle.answer[square], letter, game.puzzle.heights[square])
}

pub fn has_wrong_feet(game: Game, square: Int) -> Bool {
  require 0 <= square < game.entries.size
  claim result == stands_wrong(game, square)

  // The right letter is never marked as wrong.
  claim if game.entries[square] == game.puzzle.answer[square] { not result }

  game.entries[square] is some(letter) and not game.puzzle.options[square].has(letter)
}

spec fn is_entered(word: Word, game: Game, slot: Slot) -> Bool {
  word.size == slot.squares.size
    and every i, square in slot.squares { game.entries[square] == word[i] }
}

pub fn judge(game: Game, slot: Slot) -> Verdict {
  require slot.squares.all(square => 0 <= square < game.entries.size)
  spec is_wrong = any square in slot.squares { stands_wrong(game, square) }
  spec is_full = every square in slot.squares { game.entries[square] is not none }
  spec is_listed = any word in words { is_entered(word, game, slot) }
  claim (result == :wrong_feet) == is_wrong
  claim (result == :unfinished) == (not is_wrong and not is_full)
  claim (result == :unlisted) == (not is_wrong and is_full and not is_listed)
  claim (result == :plausible) == (not is_wrong and is_listed)

  // A word of the answer is never marked as wrong.
  spec is_right = every it in slot.squares { game.entries[it] == game.puzzle.answer[it] }
  claim if game.puzzle.grid.slots.has(slot) and is_right { result == :plausible }

  if slot.squares.any(square => has_wrong_feet(game, square)) { return :wrong_feet }
  word = entered_word(game, slot) else return :unfinished
  if words.has(word) { :plausible } else { :unlisted }
}

// The player is never stuck with a board on which nothing is marked as wrong.
pub proof fn plausible_board_wins(game: Game, filling: Filling) {
  require filling.size == game.entries.size
  require every square, letter in filling {
    game.entries[square] == letter and not has_wrong_feet(game, square)
  }

  require every slot in game.puzzle.grid.slots { judge(game, slot) == :plausible }
  claim game.is_solved()

  prove fits(filling, game.puzzle.grid, game.puzzle.options, words)
}

// Whether a word would put a letter in a square that it's struck out of.
pub fn uses_struck_letter(game: Game, slot: Slot, word: Word) -> Bool {
  for i, square in slot.squares {
    if game.strikes[square].has(word[i]) { return true }
  }

  false
}

// This is none until each of the slot's squares has a letter.
pub fn entered_word(game: Game, slot: Slot) -> Word? {
  word = slot.squares.filter_map(square => game.entries[square])
  if word.size == slot.squares.size { word } else { none }
}
