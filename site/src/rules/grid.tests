test "slots are numbered as in a newspaper" {
  grid = Grid("#... .... .... ...#")
  expect grid.slots.map(it => it.title()).join(", ")
    == "1 Across, 4 Across, 5 Across, 6 Across, 1 Down, 2 Down, 3 Down, 4 Down"
  expect grid.slots[1].squares == [3, 4, 5, 6]
  expect grid.slots[4].squares == [0, 4, 8, 12]
  expect grid.number_at(3) == 4 and grid.number_at(4) is none
}

test "a block ends a word, and a lone square isn't one" {
  grid = Grid("..#.. .#### ##### ##### #####")
  expect grid.slots.map(it => copy it.squares) == [[0, 1], [2, 3], [0, 4]]
  expect grid.slot_through(4, :down)?.number == 1
  expect grid.slot_through(4, :across) is none
}

test "Sunday's numbers, where an Across can start between two Downs" {
  grid = Grid("...### ....## .....# #..... ##.... ###...")
  expect grid.slots.map(it => it.number) == [1, 4, 6, 8, 10, 11, 1, 2, 3, 5, 7, 9]
}
