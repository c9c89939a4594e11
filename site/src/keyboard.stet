import browser
import widgets/shortcuts
import ./calendar
import ./diary
import ./rules/alphabet { Letter }
import ./session

// These keys work wherever the focus is, and bring it back to the board.
pub fn press(event: KeyEvent) {
  if diary.saves == :awaited or event.in_text_field or event.alt or session.is_solved { return }
  if event.ctrl or event.meta { return press_shortcut(event) }

  match event.key {
    "ArrowLeft" => session.follow_arrow(:across, -1)
    "ArrowRight" => session.follow_arrow(:across, 1)
    "ArrowUp" => session.follow_arrow(:down, -1)
    "ArrowDown" => session.follow_arrow(:down, 1)
    "Backspace" => session.backspace()
    "Delete" => session.delete()
    // A key that's held down would turn striking, or a strike, on and off.
    "." => if not event.repeat { session.toggle_striking() }
    else => {
      letter = letter_of(event.key) else return
      if not (event.repeat and session.is_striking) { session.type_letter(letter) }
    }
  }

  claim_key(event)
}

fn press_shortcut(event: KeyEvent) {
  match shortcuts.keys_of(event) else "" {
    "mod+z" => session.undo()
    "mod+shift+z" => session.redo()
    else => return
  }

  claim_key(event)
}

// Anywhere else, Space and Enter have to press the button that has the focus.
pub fn press_on_board(event: KeyEvent) {
  match event.key {
    " " => if not event.repeat { session.turn() }
    "Enter" => if event.shift { session.previous_word() } else { session.next_word() }
    else => return
  }

  claim_key(event)
}

fn letter_of(key: Str) -> Letter? {
  if key.size == 1 { Letter.of(key.upper_ascii()[0]) } else { none }
}

fn claim_key(event: KeyEvent) {
  event.prevent_default()
  focus_cursor()
}

pub fn focus_cursor() { Window.focus(cursor_id()) }

// However a day is opened, the keys go to its board, unless they're on a link that Tab reached.
task follow_day {
  run while diary.saves != :awaited
  restart on calendar.date

  await next_draw()
  if document.query_selector("a:focus-visible") is none { focus_without_scrolling() }
}

// A button or link that kept the focus after a click would be pressed again by Space or Enter.
pub fn return_focus(event: PointerEvent) {
  // A key's press counts no clicks, and someone who tabbed there keeps their place.
  if event.click_count > 0 { focus_without_scrolling() }
}

// In a short window, scrolling to the square would take a control from under the pointer.
fn focus_without_scrolling() {
  square = document.get_element_by_id(cursor_id()) else panic("the cursor is off the board")
  square.focus(prevent_scroll: true)
}

// A button that a key has just turned off can't keep the focus.
pub fn leave_spent_button(event: PointerEvent) {
  if event.click_count == 0 { focus_cursor() }
}

fn cursor_id() -> Text { "square-{session.cursor.square}" }
