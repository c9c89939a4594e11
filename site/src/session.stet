// The game that's on the screen, and what the player can do to it.
import time
import ./calendar
import ./diary
import ./remarks
import ./rules/alphabet { Letter, letters }
import ./rules/cursor { Cursor, start_of }
import ./rules/daily
import ./rules/game { Game }
import ./rules/grid { Direction }
import ./rules/lifts
import ./rules/moves { Moves, Replay }
import ./rules/progress { Progress, progress_of, resume }
import ./rules/review { judge }

// What this tab keeps about the open day, and doesn't save. Opening a day starts it afresh.
// `own_save` is what this tab last saved. Its moves can only be undone while that's the day's save.
data Visit {
  is_striking: Bool = false,
  news: News? = none,
  moves: Moves = Moves(),
  own_save: Progress? = none,
}

// What came of a press. It's only said of the board that it was about, which any tab may change.
data News { text: Text, about: Game }

// Where the last press left the cursor. This outlasts a visit, so that the player can look at
// another day and come back to the same square. On any other day, the cursor is at the start.
data Bookmark { date: time.Date, cursor: Cursor = Cursor {} }

var visit = Visit {}
var bookmark = Bookmark { date: calendar.date }

task open_day {
  restart on calendar.date

  @visit = Visit {}
}

live puzzle = daily.puzzle_for(calendar.date)
live has_newest_moves = diary.progress_on(calendar.date) == @visit.own_save

pub live game = resume(@puzzle, diary.progress_on(calendar.date))
pub live cursor = if @bookmark.date == calendar.date { @bookmark.cursor } else { Cursor {} }
pub live is_striking = @visit.is_striking
pub live is_solved = @game.is_solved()
pub live can_undo = @has_newest_moves and @visit.moves.can_undo(@game)
pub live can_redo = @has_newest_moves and @visit.moves.can_redo(@game)
pub live slot = @cursor.slot(@puzzle.grid)
pub live unlisted_slots = @puzzle.grid.slots.filter(it => judge(@game, it) == :unlisted)

pub live remark = match @visit.news {
  some(news) if news.about == @game => news.text
  else => remarks.about(@game, @cursor, calendar.weekday.showing)
}

// Choosing the same square again switches between across and down.
pub fn select(square: Int) {
  if square == @cursor.square { turn() } else { move_to(Cursor { ..@cursor, square }) }
}

pub fn turn() { move_to(@cursor.turned()) }

pub fn follow_arrow(direction: Direction, steps: Int) {
  move_to(@cursor.after_arrow(@puzzle.grid, direction, steps))
}

pub fn next_word() {
  if @cursor.later_slots(@puzzle.grid).first() is some(next) { move_to(start_of(next)) }
}

pub fn previous_word() {
  if @cursor.later_slots(@puzzle.grid).last() is some(previous) { move_to(start_of(previous)) }
}

pub fn toggle_striking() {
  @visit.is_striking = not @visit.is_striking
  say(if @is_striking { remarks.striking_is_on } else { remarks.striking_is_off }, @game)
}

pub fn type_letter(letter: Letter) {
  if @is_striking { return toggle_strike(letter) }
  enter(letter)
  if @cursor.moved(@puzzle.grid, 1) is some(next) { move_to(next) } else { leave_finished_word() }
}

// Picking the letter that's already there takes it out.
pub fn pick(square: Int, letter: Letter) {
  move_to(Cursor { ..@cursor, square })
  if @is_striking { return toggle_strike(letter) }
  enter(if @game.entries[square] == letter { none } else { letter })
}

pub fn backspace() {
  if not @is_striking and @game.entries[@cursor.square] is none {
    move_to(@cursor.backed_up(@puzzle.grid))
  }

  delete()
}

pub fn delete() {
  if @is_striking { bring_back(letters) } else { enter(none) }
}

pub fn rub_out() {
  catch_up_with_other_tabs()
  var next = copy @game
  next.rub_out()
  finish_move(next)
  move_to(Cursor {})
}

pub fn undo() {
  catch_up_with_other_tabs()
  var next = copy @game
  if @visit.moves.undo(edit next) is some(replay) { finish_replay(next, replay) }
}

pub fn redo() {
  catch_up_with_other_tabs()
  var next = copy @game
  if @visit.moves.redo(edit next) is some(replay) { finish_replay(next, replay) }
}

pub action lift() {
  skip if running

  catch_up_with_other_tabs()
  var next = copy @game
  made = lifts.lift(edit next) else {
    if next.lifts_left() > 0 and not next.is_solved() { say(remarks.nothing_to_lift(next), next) }
    return
  }

  move_to(Cursor { ..@cursor, square: made.square })
  say(remarks.after_lift(@game, next, made), next)
  save(next)

  // The mist takes this long to rise, and a double click mustn't spend two lifts.
  await sleep(800ms)
}

// The cursor stays in a word that has something wrong with it, so that the player sees what.
fn leave_finished_word() {
  if judge(@game, @slot) != :plausible { return }
  next =
    @cursor.later_slots(@puzzle.grid).first_where(it => judge(@game, it) != :plausible) else return
  move_to(start_of(next))
}

fn move_to(next: Cursor) {
  forget_last_press()
  @bookmark.cursor = next
}

fn say(text: Str, about: Game) {
  forget_last_press()
  @visit.news = News { text, about }
}

// The last press's news goes, and so does its bookmark if that's on another day.
fn forget_last_press() {
  @visit.news = none
  if @bookmark.date != calendar.date { @bookmark = Bookmark { date: calendar.date } }
}

fn enter(entry: Letter?) {
  catch_up_with_other_tabs()
  var next = copy @game
  if next.is_solved() { return }
  next.enter(@cursor.square, entry)
  finish_move(next)
}

// Which way it goes depends on what the player saw, even if this tab has missed another's moves.
fn toggle_strike(letter: Letter) {
  if @game.strikes[@cursor.square].has(letter) { bring_back([letter]) } else { strike(letter) }
}

fn strike(letter: Letter) {
  catch_up_with_other_tabs()
  var next = copy @game
  if next.is_solved() or not next.puzzle.options[@cursor.square].has(letter) { return }
  if not next.strike(@cursor.square, letter) { return say(remarks.last_letter(letter), next) }
  finish_move(next)
}

fn bring_back(wanted: [Letter]) {
  catch_up_with_other_tabs()
  var next = copy @game
  if next.is_solved() { return }
  next.bring_back(@cursor.square, wanted)
  finish_move(next)
}

// Every change to the game starts with this. If another tab has changed the board, it ends Undo.
fn catch_up_with_other_tabs() {
  diary.catch_up()
  if not @has_newest_moves { @visit.moves = Moves() }
}

fn finish_move(next: Game) {
  forget_last_press()
  @visit.moves.record(@game, next, @cursor)
  save(next)
}

fn finish_replay(next: Game, replay: Replay) {
  move_to(replay.cursor)
  if replay.has_cleared { say(remarks.strikes_stay_cleared, next) }
  save(next)
}

// A press that changes nothing isn't saved, since that would end another tab's Undo.
fn save(next: Game) {
  if next == @game { return }
  diary.record(calendar.date, progress_of(next))
  @visit.own_save = diary.progress_on(calendar.date)
}
