import ./grid { Direction }
import ./week { Weekday }
import ./word_list { answer_words }

test "each day's shape is filled with answer words, and none is used twice" {
  grid = Grid(each(Weekday.all).shape)
  var rng = random.new(each(0..5))
  words = answer_words()
  filling = fill(grid, words, 0, edit rng)
  used = grid.slots.map(slot => slot.squares.map(square => filling[square]))
  expect used.all(word => words.has(word))
  expect Set.of(used).size == used.size
}

test "every square of every shape is in a word across and a word down" {
  grid = Grid(each(Weekday.all).shape)
  for square in 0..grid.places.size {
    expect Direction.all.all(direction => grid.slot_through(square, direction) is not none)
  }
}
