import ../rules/alphabet { feet }
import ../rules/height { top_of }
import ../rules/strokes { path }
import ../session

pub view Board() {
  grid = session.game.puzzle.grid

  <div class="board" role="group" aria-label="Crossword" style.--side={grid.side}>
    for square in 0..grid.places.size { <Square square={square}/> }
  </div>
}

view Square(square: Int) {
  puzzle = session.game.puzzle
  place = puzzle.grid.places[square]
  height = puzzle.heights[square]

  <div
    class="square"
    style.grid-row={place.row + 1}
    style.grid-column={place.column + 1}
    style.--showing={top_of(height)}
    style.--diagonal={place.row + place.column}
  >
    <span class="mist"></span>
    if puzzle.grid.number_at(square) is some(number) { <small>"{number}"</small> }
    <svg class="scraps" viewBox="-650 -2200 2500 2500" aria-hidden="true">
      <path d={path(feet(puzzle.answer[square], height))}/>
    </svg>
  </div>
}
