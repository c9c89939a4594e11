// What's wrong with the player's letters. This goes only by what they can see for themselves, which
// is the feet and the word list, so it doesn't give the answer away.
import ./game { Game }
import ./grid { Slot }
import ./solver { Filling, fits }
import ./word_list { Word, words }

pub type Verdict = unfinished | wrong_feet | unlisted | plausible

pub fn has_wrong_feet(game: Game, square: Int) -> Bool {
  require 0 <= square < game.entries.size

  // The right letter is never marked as wrong.
  claim if game.entries[square] == game.puzzle.answer[square] { not result }

  game.entries[square] is some(letter) and not game.puzzle.options[square].has(letter)
}

pub fn judge(game: Game, slot: Slot) -> Verdict {
  if slot.squares.any(square => has_wrong_feet(game, square)) { return :wrong_feet }
  word = entered_word(game, slot) else return :unfinished
  if words.has(word) { :plausible } else { :unlisted }
}

// The player is never stuck with a board on which nothing is marked as wrong.
pub proof fn plausible_board_wins(game: Game, filling: Filling) {
  require filling.size == game.entries.size
  require every square, letter in filling {
    game.entries[square] == letter and not has_wrong_feet(game, square)
  }

  require every slot in game.puzzle.grid.slots { judge(game, slot) == :plausible }
  claim game.is_solved()

  prove fits(filling, game.puzzle.grid, game.puzzle.options, words)
}

// This is none until each of the slot's squares has a letter.
pub fn entered_word(game: Game, slot: Slot) -> Word? {
  word = slot.squares.filter_map(square => game.entries[square])
  if word.size == slot.squares.size { word } else { none }
}
