import codec
import sha256
import ./alphabet { spell }
import ./lookalikes { look_alike }

test "the words have three to five letters, and are in order with no repeats" {
  expect words.all(word => 3 <= word.size <= 5)
  for i in 1..words.size {
    expect (words[i - 1].size, words[i - 1]) < (words[i].size, words[i])
  }
}

expect words.has(word_of("ANKLE")) and not words.has(word_of("ANKEL"))

test "the list is the 4,934 words that answers have always been made of, and seven more" {
  earlier = answer_words()
  expect words.size == 4941 and earlier.size == 4934
  expect words.filter(word => not earlier.has(word)).map(it => spell(it))
    == ["AHA", "ASP", "EON", "FAB", "HUH", "OHM", "SOP"]
  expect codec.hex(sha256.sha256(earlier.map(it => spell(it)).join(" ")))
    == "17d7f625af85f2dca591efd76296a1acb8a7dc6aabba68051104c38fac3e7f11"
}

// SUP would fail this beside SOP, and a puzzle would have to show a whole letter to rule it out.
test "an added word can be told from every other by the waist" {
  added = each(added_words)
  var alike = words.filter(word => word.size == added.size)
  for i, letter in added { alike.retain(word => look_alike(letter, word[i], 8)) }
  expect alike == [added]
}
