// The moves that can be undone and redone. A move has only letters and strikes, and never a lift.
import extra/undo
import ./alphabet { Letter }
import ./cursor { Cursor }
import ./game { Game }

// What the player has put in one square.
data Marks { entry: Letter?, struck: List<Letter> }

data Change { square: Int, before: Marks, after: Marks }

// `cursor` is where it was made.
data Move { changes: List<Change> = [], cursor: Cursor = Cursor {} }

// `latest` is the move that Undo would take back. It has no changes if there's none.
pub type Moves { latest: Move, others: undo.History<Move> }

// `has_cleared` is true if some strikes stayed away, since a lift has left their square no others.
pub data Replay { cursor: Cursor, has_cleared: Bool }

pub fn Moves.new() -> Moves {
  Moves { latest: Move {}, others: undo.History<Move>.new(max_steps: Size.largest()) }
}

pub fn Moves.can_undo(self, game: Game) -> Bool { @others.can_undo() and not game.is_solved() }
pub fn Moves.can_redo(self, game: Game) -> Bool { @others.can_redo() and not game.is_solved() }

// If no letter or strike has changed, there's no move, and what could be redone still can.
pub fn Moves.record(edit self, before: Game, after: Game, cursor: Cursor) {
  changes = before.squares()
    .map(square => Change { square, before: marks(before, square), after: marks(after, square) })
    .filter(change => change.before != change.after)
  if changes.is_empty() { return }
  @others.record(replace(edit @latest, Move { changes, cursor }))
}

fn marks(game: Game, square: Int) -> Marks {
  Marks { entry: game.entries[square], struck: game.strikes[square] }
}

pub fn Moves.undo(edit self, edit game: Game) -> Replay? {
  // Undo never gives back a lift or lowers the mist, and leaves a restored board alone.
  claim identical(game.puzzle, old game.puzzle) and game.lifted == old game.lifted
  claim if (old game).is_solved() { result is none }
  claim if result is none { identical(game, old game) }

  if not @can_undo(game) { return none }
  replay = @latest.play(edit game, is_backward: true)
  @others.undo(edit @latest)
  replay
}

pub fn Moves.redo(edit self, edit game: Game) -> Replay? {
  // The same goes for Redo.
  claim identical(game.puzzle, old game.puzzle) and game.lifted == old game.lifted
  claim if (old game).is_solved() { result is none }
  claim if result is none { identical(game, old game) }

  if not @can_redo(game) { return none }
  @others.redo(edit @latest)
  @latest.play(edit game)
}

fn Move.play(self, edit game: Game, is_backward: Bool = false) -> Replay {
  var has_cleared = false
  for change in @changes {
    wanted = if is_backward { change.before } else { change.after }
    game.enter(change.square, wanted.entry)
    if game.set_strikes(change.square, wanted.struck) { has_cleared = true }
  }

  Replay { cursor: @cursor, has_cleared }
}
