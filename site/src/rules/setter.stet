// Fills an empty grid with words at random. Nothing here is trusted: a Puzzle checks its answer.
import random { Rng }
import ./alphabet { Letter, letters }
import ./grid { Grid }
import ./solver { Filling }
import ./word_list { Word }

// A search that goes badly at first seldom recovers, so it only tries a few words in each slot.
const tries_per_slot = 3

// A set of letters, with one bit for each.
type LetterSet = u32

const any_letter: LetterSet = (1 << 26) - 1

// What could still go in each square, and in each slot. A word is known by its position in the
// list.
data Draft { letters: List<LetterSet>, choices: List<List<Int>> }

// A small grid has few enough fillings that chance would repeat one within a year. So the words are
// dealt into a batch for each week of the year, and the longest slot takes its word from one batch.
pub const batches = 53

// Keeps trying until it succeeds, so the grid has to be one that the word list can fill.
pub fn fill(grid: Grid, words: [Word], batch: Int, edit rng: Rng) -> Filling {
  require 0 <= batch < batches

  var blank = Draft {
    letters: List.filled(grid.places.size, any_letter),
    choices: grid.slots.map(slot => words_of_length(words, slot.squares.size)),
  }

  lengths = grid.slots.map(slot => slot.squares.size)
  longest = lengths.find_where(it => it == lengths.max()) else panic("the grid has no slots")
  blank.choices[longest].retain(choice => choice % batches == batch)

  loop {
    finished = blank.finish(grid, words, edit rng) else continue
    return finished.letters.map(set => letters[set.trailing_zeros()])
  }
}

fn words_of_length(words: [Word], length: Int) -> List<Int> {
  List.filled_by(words.size, i => i).filter(i => words[i].size == length)
}

fn Draft.finish(self, grid: Grid, words: [Word], edit rng: Rng) -> Draft? {
  undecided = List.filled_by(@choices.size, slot => slot).filter(slot => @choices[slot].size > 1)
  tightest = undecided.min_by(slot => @choices[slot].size) else {
    has_repeat = Set.of(@choices).size < @choices.size
    return if has_repeat { none } else { self }
  }

  choices = @choices[tightest]
  for choice in rng.sample(choices, min(tries_per_slot, choices.size)) {
    var next = copy self
    next.choices[tightest] = [choice]
    if next.settle(grid, words, tightest) and next.finish(grid, words, edit rng) is some(done) {
      return done
    }
  }

  none
}

// Follows a change in one slot through all its crossings. Returns false if some slot has no word
// left.
fn Draft.settle(edit self, grid: Grid, words: [Word], changed: Int) -> Bool {
  var waiting: List<Int> = [changed]
  while not waiting.is_empty() {
    slot = waiting.remove(0)
    narrowed = @narrow(words, slot, grid.slots[slot].squares)
    if @choices[slot].is_empty() { return false }
    for other, crossing in grid.slots {
      is_affected = other != slot and crossing.squares.any(square => narrowed.has(square))
      if is_affected and not waiting.has(other) { waiting.push(other) }
    }
  }

  true
}

// Drops the words that no longer fit a slot, and then the letters that only those words used.
// Returns the squares that lost a letter.
fn Draft.narrow(edit self, words: [Word], slot: Int, squares: [Int]) -> List<Int> {
  allowed = squares.map(square => @letters[square])
  @choices[slot].retain(choice => uses_only(words[choice], allowed))

  var used = List.filled(squares.size, u32(0))
  for choice in @choices[slot] {
    for i, letter in words[choice] { used[i] |= only(letter) }
  }

  var narrowed = List<Int>()
  for i, square in squares {
    if used[i] != allowed[i] { narrowed.push(square) }
    @letters[square] = used[i]
  }

  narrowed
}

fn uses_only(word: [Letter], allowed: [LetterSet]) -> Bool {
  for i, letter in word {
    if (allowed[i] & only(letter)) == 0 { return false }
  }

  true
}

fn only(letter: Letter) -> LetterSet { 1 << (letter - 'A') }
