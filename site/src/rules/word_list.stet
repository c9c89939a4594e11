// The built-in words. No other word can be in a crossword.
import ./alphabet { Letter }

pub type Word = List<Letter>

const listing: Str = embed "words.txt"

pub const words: List<Word> = listing.words().list().map(it => word_of(it))

pub fn word_of(capitals: [u8]) -> Word { capitals.map(byte => Letter(byte)) }
