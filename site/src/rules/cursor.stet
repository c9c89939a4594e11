// Where the next letter goes, and how the keys move that.
import ./grid { Direction, Grid, Slot }

pub data Cursor { square: Int = 0, direction: Direction = :across }

pub fn start_of(slot: Slot) -> Cursor {
  Cursor { square: slot.squares[0], direction: slot.direction }
}

pub fn Cursor.slot(self, grid: Grid) -> Slot {
  grid.slot_through(@square, @direction) else panic("every square is in two words")
}

pub fn Cursor.turned(self) -> Cursor { Cursor { ..self, direction: @direction.crossing() } }

// An arrow that points out of the word turns the cursor, and any other moves it.
pub fn Cursor.after_arrow(self, grid: Grid, direction: Direction, steps: Int) -> Cursor {
  if direction != @direction { @turned() } else { @moved(grid, steps) else self }
}

// This is none beyond either end of the word.
pub fn Cursor.moved(self, grid: Grid, steps: Int) -> Cursor? {
  Cursor { ..self, square: try grid.places.find(grid.places[@square].moved(@direction, steps)) }
}

// The square before this one, which may be at the end of the word before.
pub fn Cursor.backed_up(self, grid: Grid) -> Cursor {
  if @moved(grid, -1) is some(before) { return before }
  previous = grid.slots.get(@slot_position(grid) - 1) else return self
  Cursor { square: previous.squares[previous.squares.size - 1], direction: previous.direction }
}

// All the other slots, starting with the next one and going round.
pub fn Cursor.later_slots(self, grid: Grid) -> List<Slot> {
  position = @slot_position(grid)
  grid.slots[position + 1..] + grid.slots[..position]
}

fn Cursor.slot_position(self, grid: Grid) -> Int {
  grid.slots.find(@slot(grid)) else panic("the slot came from this grid")
}
