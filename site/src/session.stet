// The game that's on the screen, and what the player can do to it.
import time
import ./calendar
import ./diary
import ./remarks
import ./rules/alphabet { Letter, letters }
import ./rules/cursor { Cursor, start_of }
import ./rules/daily
import ./rules/game { Game }
import ./rules/grid { Direction }
import ./rules/moves { Moves, Replay }
import ./rules/progress { Progress, progress_of, resume }
import ./rules/review { judge }

// The part of a game that isn't saved.
data Visit { date: time.Date, cursor: Cursor = Cursor {}, news: News? = none }

// What came of a press. It's only said of the board that it was about, which any tab may change.
data News { text: Text, about: Game }

var last_visit = Visit { date: calendar.date }
pub var is_striking = false
var moves = Moves()

// What this tab last saved. Its moves can only be undone while that's still the day's save.
var own_save: Progress? = none
live has_newest_moves = diary.progress_on(calendar.date) == @own_save

task open_day {
  restart on calendar.date

  @is_striking = false
  @moves = Moves()
  @last_visit.news = none
}

// A cursor from another day could be off this day's grid.
live visit = if @last_visit.date == calendar.date {
  @last_visit
} else {
  Visit { date: calendar.date }
}

live puzzle = daily.puzzle_for(calendar.date)

pub live game = resume(@puzzle, diary.progress_on(calendar.date))
pub live cursor = @visit.cursor
pub live is_solved = @game.is_solved()
pub live can_undo = @has_newest_moves and @moves.can_undo(@game)
pub live can_redo = @has_newest_moves and @moves.can_redo(@game)
pub live slot = @cursor.slot(@puzzle.grid)
pub live unlisted_slots = @puzzle.grid.slots.filter(it => judge(@game, it) == :unlisted)

pub live remark = match @visit.news {
  some(news) if news.about == @game => news.text
  else => remarks.about(@game, @cursor, calendar.weekday.showing)
}

// Choosing the same square again switches between across and down.
pub fn select(square: Int) {
  if square == @cursor.square { turn() } else { move_to(Cursor { ..@cursor, square }) }
}

pub fn turn() { move_to(@cursor.turned()) }

pub fn follow_arrow(direction: Direction, steps: Int) {
  move_to(@cursor.after_arrow(@puzzle.grid, direction, steps))
}

pub fn next_word() {
  if @cursor.later_slots(@puzzle.grid).first() is some(next) { move_to(start_of(next)) }
}

pub fn previous_word() {
  if @cursor.later_slots(@puzzle.grid).last() is some(previous) { move_to(start_of(previous)) }
}

pub fn toggle_striking() {
  @is_striking = not @is_striking
  say(if @is_striking { remarks.striking_is_on } else { remarks.striking_is_off })
}

pub fn type_letter(letter: Letter) {
  if @is_striking { return toggle_strike(letter) }
  enter(letter)
  if @cursor.moved(@puzzle.grid, 1) is some(next) { move_to(next) } else { leave_finished_word() }
}

// Picking the letter that's already there takes it out.
pub fn pick(square: Int, letter: Letter) {
  move_to(Cursor { ..@cursor, square })
  if @is_striking { return toggle_strike(letter) }
  enter(if @game.entries[square] == letter { none } else { letter })
}

pub fn backspace() {
  if not @is_striking and @game.entries[@cursor.square] is none {
    move_to(@cursor.backed_up(@puzzle.grid))
  }

  delete()
}

pub fn delete() {
  if @is_striking { bring_back(letters) } else { enter(none) }
}

pub fn rub_out() {
  var next = latest_game()
  next.rub_out()
  finish_move(next)
  move_to(Cursor {})
}

pub fn undo() {
  var next = latest_game()
  if @moves.undo(edit next) is some(replay) { finish_replay(next, replay) }
}

pub fn redo() {
  var next = latest_game()
  if @moves.redo(edit next) is some(replay) { finish_replay(next, replay) }
}

pub action lift() {
  skip if running

  var next = latest_game()
  square = next.lift() else {
    if next.lifts_left() > 0 and not next.is_solved() { say(remarks.nothing_to_lift(next)) }
    return
  }

  text = remarks.after_lift(@game, next, square)
  move_to(Cursor { ..@cursor, square }, news: News { text, about: next })
  save(next)

  // The mist takes this long to rise, and a double click mustn't spend two lifts.
  await sleep(800ms)
}

// The cursor stays in a word that has something wrong with it, so that the player sees what.
fn leave_finished_word() {
  if judge(@game, @slot) != :plausible { return }
  next =
    @cursor.later_slots(@puzzle.grid).first_where(it => judge(@game, it) != :plausible) else return
  move_to(start_of(next))
}

fn move_to(next: Cursor, news: News? = none) {
  @last_visit = Visit { date: calendar.date, cursor: next, news }
}

fn say(text: Str) { move_to(@cursor, news: News { text, about: @game }) }

fn enter(entry: Letter?) {
  var next = latest_game()
  if next.is_solved() { return }
  next.enter(@cursor.square, entry)
  finish_move(next)
}

// Which way it goes depends on what the player saw, even if this tab has missed another's moves.
fn toggle_strike(letter: Letter) {
  if @game.strikes[@cursor.square].has(letter) { bring_back([letter]) } else { strike(letter) }
}

fn strike(letter: Letter) {
  var next = latest_game()
  if next.is_solved() or not next.puzzle.options[@cursor.square].has(letter) { return }
  if not next.strike(@cursor.square, letter) { return say(remarks.last_letter(letter)) }
  finish_move(next)
}

fn bring_back(wanted: [Letter]) {
  var next = latest_game()
  if next.is_solved() { return }
  next.bring_back(@cursor.square, wanted)
  finish_move(next)
}

// Every move starts from this.
fn latest_game() -> Game {
  diary.catch_up()
  if not @has_newest_moves { @moves = Moves() }
  @game
}

fn finish_move(next: Game) {
  move_to(@cursor)
  @moves.record(@game, next, @cursor)
  save(next)
}

fn finish_replay(next: Game, replay: Replay) {
  news = News { text: remarks.strikes_stay_cleared, about: next }
  move_to(replay.cursor, news: if replay.has_cleared { news } else { none })
  save(next)
}

// A press that changes nothing isn't saved, since that would end another tab's Undo.
fn save(next: Game) {
  if next == @game { return }
  diary.record(calendar.date, progress_of(next))
  @own_save = diary.progress_on(calendar.date)
}
