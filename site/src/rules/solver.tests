import ./word_list { word_of }

fn each_word(text: Str) -> List<Word> { text.words().list().map(it => word_of(it)) }

// A word across and a word down, which share their first letter.
const corner = Grid("... .## .##")

test "a crossing tells lookalikes apart" {
  options = each_word("HM A T E N")
  expect find_rival(word_of("HATEN"), corner, options, each_word("HAT MAT HEN")) is none
}

test "if both letters make words both ways, there's a rival" {
  words = each_word("HAT MAT HEN MEN")
  expect find_rival(word_of("HATEN"), corner, each_word("HM A T E N"), words) == word_of("MATEN")
  expect find_rival(word_of("HATEN"), corner, each_word("H A T E N"), words) is none
}

test "a candidate has the right length, and an option in every square" {
  words = each_word("HAT HATE MAT CAT HEN")
  expect candidates([0, 1, 2], each_word("HM A T E N"), words) == each_word("HAT MAT")
}
