// The shape of a crossword, without its letters.
//
// A square is known by its position among the open squares, in reading order. So a filling is just
// a list of letters, with one for each square.

pub table Direction | title: Str {
  across            | "Across"
  down              | "Down"
}

pub fn Direction.crossing(self) -> Direction {
  if self == :across { :down } else { :across }
}

pub data Place { row: Int, column: Int }

pub fn Place.moved(self, direction: Direction, steps: Int) -> Place {
  match direction {
    :across => Place { ..self, column: @column + steps }
    :down => Place { ..self, row: @row + steps }
  }
}

// The squares that one word goes in.
pub data Slot { number: Int, direction: Direction, squares: List<Int> }

pub fn Slot.title(self) -> Text { "{@number} {@direction.title}" }

// The slots across come first, and then those down.
pub type Grid {
  pub readonly side: Int,
  pub readonly places: List<Place>,
  pub readonly slots: List<Slot>,
}
  claim every slot in @slots {
    every square in slot.squares { 0 <= square < @places.size }
  }
  // The slots are all the runs of open squares, and nothing else.
  claim every slot in @slots { is_run(slot.squares, slot.direction, @places) }
  claim has_every_run(@slots, @places)

// Two or more squares that follow each other in a line, with no open square at either end.
spec fn is_run(squares: [Int], direction: Direction, places: [Place]) -> Bool {
  if squares.size < 2 or any square in squares { not 0 <= square < places.size } { return false }
  start = places[squares[0]]
  (every i, square in squares { lies_at(places[square], start, direction, i) })
    and not is_open(places, start, direction, -1)
    and not is_open(places, start, direction, squares.size)
}

spec fn has_every_run(slots: [Slot], places: [Place]) -> Bool {
  opaque

  every squares: List<Int> {
    every direction: Direction {
      if is_run(squares, direction, places) {
        any slot in slots { slot.direction == direction and slot.squares == squares }
      }
    }
  }
}

spec fn is_open(places: [Place], start: Place, direction: Direction, steps: Int) -> Bool {
  any place in places { lies_at(place, start, direction, steps) }
}

// This doesn't use `moved`, so that a slip there can't change the claims too.
spec fn lies_at(place: Place, start: Place, direction: Direction, steps: Int) -> Bool {
  match direction {
    :across => place.row == start.row and place.column - start.column == steps
    :down => place.column == start.column and place.row - start.row == steps
  }
}

spec fn is_in_reading_order(places: [Place]) -> Bool {
  every i, later in places {
    every j in 0..i {
      places[j].row < later.row or (places[j].row == later.row and places[j].column < later.column)
    }
  }
}

// Reads rows such as "..# ... #..", where a dot is an open square.
pub fn Grid.new(picture: Str) -> Grid {
  claim every place: Place {
    result.places.has(place) == is_dot(picture.words().list(), place)
  }

  claim is_in_reading_order(result.places)

  rows = picture.words().list()
  places = find_dots(rows)
  Grid { side: rows.size, slots: find_slots(places), places }
}

spec fn is_dot(rows: [Str], place: Place) -> Bool {
  rows.get(place.row) is some(marks) and marks.bytes.get(place.column) == '.'
}

fn find_dots(rows: [Str]) -> List<Place> {
  claim every place: Place { result.has(place) == is_dot(rows, place) }
  claim is_in_reading_order(result)

  var places = List<Place>()
  for row, marks in rows {
    for column in 0..marks.size {
      if marks[column] == '.' { places.push(Place { row, column }) }
    }
  }

  places
}

fn find_slots(places: [Place]) -> List<Slot> {
  proved require is_in_reading_order(places)
  claim every slot in result {
    every square in slot.squares { 0 <= square < places.size }
  }

  claim every slot in result { is_run(slot.squares, slot.direction, places) }
  claim has_every_run(result, places)

  starts = places.filter(place => Direction.all.any(it => starts_word(places, place, it)))
  var slots = List<Slot>()
  for done, direction in Direction.all {
    invariant every earlier in Direction.all[..done] { covers(slots, starts, earlier, places) }

    for i, start in starts {
      invariant covers(slots, starts[..i], direction, places)

      if not starts_word(places, start, direction) { continue }
      slots.push(Slot { number: i + 1, direction, squares: run_from(places, start, direction) })
    }
  }

  proof runs_are_known_by_their_starts(slots, places)
  slots
}

// Whether a slot begins at each of these places that a run begins at.
spec fn covers(slots: [Slot], starts: [Place], direction: Direction, places: [Place]) -> Bool {
  every start in starts {
    if is_open(places, start, direction, 1) and not is_open(places, start, direction, -1) {
      any slot in slots {
        slot.direction == direction and begins_at(slot.squares, start, places)
      }
    }
  }
}

spec fn begins_at(squares: [Int], start: Place, places: [Place]) -> Bool {
  squares.first() is some(first) and places.get(first) == start
}

// Only one run goes each way from a square, so a slot at each start leaves no run out.
proof fn runs_are_known_by_their_starts(slots: [Slot], places: [Place]) {
  require is_in_reading_order(places)
  require every slot in slots { is_run(slot.squares, slot.direction, places) }
  require every direction: Direction { covers(slots, places, direction, places) }
  claim has_every_run(slots, places)
}

fn starts_word(places: [Place], place: Place, direction: Direction) -> Bool {
  claim result
    == (is_open(places, place, direction, 1) and not is_open(places, place, direction, -1))

  places.has(place.moved(direction, 1)) and not places.has(place.moved(direction, -1))
}

fn run_from(places: [Place], start: Place, direction: Direction) -> List<Int> {
  claim every square in result { 0 <= square < places.size }
  claim every i, square in result { lies_at(places[square], start, direction, i) }
  claim not is_open(places, start, direction, result.size)

  var squares = List<Int>()
  while places.find(start.moved(direction, squares.size)) is some(square) { squares.push(square) }
  squares
}

pub fn Grid.slot_through(self, square: Int, direction: Direction) -> Slot? {
  @slots.first_where(slot => slot.direction == direction and slot.squares.has(square))
}

// The number that's printed in a square where a word starts.
pub fn Grid.number_at(self, square: Int) -> Int? {
  @slots.first_where(slot => slot.squares.first() == square)?.number
}
