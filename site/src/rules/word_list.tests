test "the words have three to five letters, and are in order with no repeats" {
  expect words.all(word => 3 <= word.size <= 5)
  for i in 1..words.size {
    expect (words[i - 1].size, words[i - 1]) < (words[i].size, words[i])
  }
}

expect words.has(word_of("ANKLE")) and not words.has(word_of("ANKEL"))
