import ./rules/alphabet { Letter }
import ./session

// These keys work wherever the focus is, and bring it back to the board.
pub fn press(event: KeyEvent) {
  if event.in_text_field or event.ctrl or event.meta or event.alt or session.is_solved { return }

  match event.key {
    "ArrowLeft" => session.follow_arrow(:across, -1)
    "ArrowRight" => session.follow_arrow(:across, 1)
    "ArrowUp" => session.follow_arrow(:down, -1)
    "ArrowDown" => session.follow_arrow(:down, 1)
    "Backspace" => session.backspace()
    "Delete" => session.delete()
    else => session.type_letter(letter_of(event.key) else return)
  }

  claim_key(event)
}

// Anywhere else, Enter has to press the button that has the focus.
pub fn press_on_board(event: KeyEvent) {
  if event.key != "Enter" { return }
  if event.shift { session.previous_word() } else { session.next_word() }
  claim_key(event)
}

fn letter_of(key: Str) -> Letter? {
  if key.size == 1 { Letter.of(key.upper_ascii()[0]) } else { none }
}

fn claim_key(event: KeyEvent) {
  event.prevent_default()
  focus_cursor()
}

pub fn focus_cursor() { Window.focus("square-{session.cursor.square}") }
