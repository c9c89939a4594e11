// The built-in words. No other word can be in a crossword.
import ./alphabet { Letter }

pub type Word = List<Letter>

const listing: Str = embed "words.txt"

pub const words: List<Word> = listing.words().list().map(it => word_of(it))

// These were listed after people had begun to play.
pub const added_words: List<Word> =
  "AHA ASP EON FAB HUH OHM SOP".words().list().map(it => word_of(it))

// The words that answers are made of. Any change to these would give most dates another answer.
// As a constant, they'd be downloaded as well as the whole list.
pub fn answer_words() -> List<Word> { words.filter(word => not added_words.has(word)) }

pub fn word_of(capitals: [u8]) -> Word { capitals.map(byte => Letter(byte)) }
