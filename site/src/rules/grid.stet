// The shape of a crossword, without its letters.
//
// A square is known by its position among the open squares, in reading order. So a filling is just
// a list of letters, with one for each square.

pub table Direction | title: Str {
  across            | "Across"
  down              | "Down"
}

pub fn Direction.crossing(self) -> Direction {
  if self == :across { :down } else { :across }
}

pub data Place { row: Int, column: Int }

pub fn Place.moved(self, direction: Direction, steps: Int) -> Place {
  match direction {
    :across => Place { ..self, column: @column + steps }
    :down => Place { ..self, row: @row + steps }
  }
}

// The squares that one word goes in.
pub data Slot { number: Int, direction: Direction, squares: List<Int> }

pub fn Slot.title(self) -> Text { "{@number} {@direction.title}" }

// The slots across come first, and then those down.
pub type Grid {
  pub readonly side: Int,
  pub readonly places: List<Place>,
  pub readonly slots: List<Slot>,
}
  claim every slot in @slots {
    every square in slot.squares { 0 <= square < @places.size }
  }

// Reads rows such as "..# ... #..", where a dot is an open square.
pub fn Grid.new(picture: Str) -> Grid {
  rows = picture.words().list()
  var places = List<Place>()
  for row, marks in rows {
    for column in 0..marks.size {
      if marks[column] == '.' { places.push(Place { row, column }) }
    }
  }

  Grid { side: rows.size, slots: find_slots(places), places }
}

fn find_slots(places: [Place]) -> List<Slot> {
  claim every slot in result {
    every square in slot.squares { 0 <= square < places.size }
  }

  starts = places.filter(place => Direction.all.any(it => starts_word(places, place, it)))
  var slots = List<Slot>()
  for direction in Direction.all {
    for i, start in starts {
      if not starts_word(places, start, direction) { continue }
      slots.push(Slot { number: i + 1, direction, squares: run_from(places, start, direction) })
    }
  }

  slots
}

fn starts_word(places: [Place], place: Place, direction: Direction) -> Bool {
  places.has(place.moved(direction, 1)) and not places.has(place.moved(direction, -1))
}

fn run_from(places: [Place], start: Place, direction: Direction) -> List<Int> {
  claim every square in result { 0 <= square < places.size }

  var squares = List<Int>()
  while places.find(start.moved(direction, squares.size)) is some(square) { squares.push(square) }
  squares
}

pub fn Grid.slot_through(self, square: Int, direction: Direction) -> Slot? {
  @slots.first_where(slot => slot.direction == direction and slot.squares.has(square))
}

// The number that's printed in a square where a word starts.
pub fn Grid.number_at(self, square: Int) -> Int? {
  @slots.first_where(slot => slot.squares.first() == square)?.number
}
