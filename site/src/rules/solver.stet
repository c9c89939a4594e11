// Searches for a second way to fill a crossword.
import ./alphabet { Letter }
import ./grid { Grid }
import ./word_list { Word }

// A letter for each square.
pub type Filling = List<Letter>

// Whether each square has one of its options, and each slot has one of the words.
pub spec fn fits(filling: [Letter], grid: Grid, options: [List<Letter>], words: [Word]) -> Bool {
  picks_from(filling, options) and every slot in grid.slots {
    any word in words { reads(filling, slot.squares, word) }
  }
}

pub spec fn picks_from(filling: [Letter], options: [List<Letter>]) -> Bool {
  filling.size == options.size and every square, letter in filling { options[square].has(letter) }
}

pub spec fn reads(filling: [Letter], squares: [Int], word: [Letter]) -> Bool {
  word.size == squares.size
    and every i, square in squares { 0 <= square < filling.size and filling[square] == word[i] }
}

// The words that could go in some squares, if crossings are ignored.
pub fn candidates(squares: [Int], options: [List<Letter>], words: [Word]) -> List<Word> {
  require squares.all(square => 0 <= square < options.size)
  claim every word in result { words.has(word) and is_candidate(word, squares, options) }
  claim result.size == words.count(word => is_candidate(word, squares, options))
  claim every word in words {
    if is_candidate(word, squares, options) { result.has(word) }
  }

  words.filter(word => is_candidate(word, squares, options))
}

// More options never leave fewer candidates.
pub proof fn candidates_grow(
  squares: [Int],
  fewer: [List<Letter>],
  more: [List<Letter>],
  words: [Word],
) {
  require fewer.size == more.size and squares.all(square => 0 <= square < fewer.size)
  require every square, letters in fewer {
    every letter in letters { more[square].has(letter) }
  }

  claim candidates(squares, fewer, words).size <= candidates(squares, more, words).size

  prove every word in words {
    if is_candidate(word, squares, fewer) { is_candidate(word, squares, more) }
  }
}

fn is_candidate(word: [Letter], squares: [Int], options: [List<Letter>]) -> Bool {
  if word.size != squares.size { return false }
  for i, square in squares {
    if not options[square].has(word[i]) { return false }
  }

  true
}

// Returns a filling that fits and isn't `answer`, if there is one.
pub fn find_rival(
  answer: [Letter],
  grid: Grid,
  options: [List<Letter>],
  words: [Word],
) -> Filling? {
  claim if result is some(rival) { fits(rival, grid, options, words) and rival != answer }
  claim if result is none {
    every filling: Filling {
      if fits(filling, grid, options, words) { filling == answer }
    }
  }

  shortlists = grid.slots.map(slot => {
    Shortlist { squares: slot.squares, words: candidates(slot.squares, options, words) }
  })

  search([], answer, options, shortlists)
}

data Shortlist { squares: List<Int>, words: List<Word> }

spec fn completes(
  filling: [Letter],
  start: [Letter],
  options: [List<Letter>],
  shortlists: [Shortlist],
) -> Bool {
  picks_from(filling, options)
    and start.size <= filling.size
    and (every square, letter in start { filling[square] == letter })
    and every list in shortlists {
      any word in list.words { reads(filling, list.squares, word) }
    }
}

// Tries each way to go on from `start`, which has the letters of the first few squares.
fn search(
  start: [Letter],
  answer: [Letter],
  options: [List<Letter>],
  shortlists: [Shortlist],
) -> Filling? {
  proved require start.size <= options.size
  proved require every square, letter in start { options[square].has(letter) }
  proved require every list in shortlists {
    every square in list.squares { 0 <= square < options.size }
  }

  claim if result is some(rival) {
    completes(rival, start, options, shortlists) and rival != answer
  }

  claim if result is none {
    every filling: Filling {
      if completes(filling, start, options, shortlists) { filling == answer }
    }
  }

  if not shortlists.all(list => list.words.any(word => agrees(word, list.squares, start))) {
    return none
  }

  if start.size == options.size {
    return if start == answer { none } else { start }
  }

  for letter in options[start.size] {
    if search(start + [letter], answer, options, shortlists) is some(rival) { return rival }
  }

  none
}

// Whether a word matches those of its squares that have been filled so far.
fn agrees(word: [Letter], squares: [Int], start: [Letter]) -> Bool {
  if word.size != squares.size { return false }
  for i, square in squares {
    if start.get(square) is some(letter) and letter != word[i] { return false }
  }

  true
}
