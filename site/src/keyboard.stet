// What each key does.
import widgets/shortcuts
import ./diary
import ./focus
import ./rules/alphabet { Letter }
import ./session

// These keys work wherever the focus is, and bring it back to the board.
pub fn press(event: KeyEvent) {
  if diary.saves == :awaited or event.in_text_field or event.alt or session.is_solved { return }
  if event.ctrl or event.meta { return press_shortcut(event) }

  match event.key {
    "ArrowLeft" => session.follow_arrow(:across, -1)
    "ArrowRight" => session.follow_arrow(:across, 1)
    "ArrowUp" => session.follow_arrow(:down, -1)
    "ArrowDown" => session.follow_arrow(:down, 1)
    "Backspace" => session.backspace()
    "Delete" => session.delete()
    // A key that's held down would turn striking, or a strike, on and off.
    "." => if not event.repeat { session.toggle_striking() }
    else => {
      letter = letter_of(event.key) else return
      if not (event.repeat and session.is_striking) { session.type_letter(letter) }
    }
  }

  claim_key(event)
}

fn press_shortcut(event: KeyEvent) {
  match shortcuts.keys_of(event) else "" {
    "mod+z" => session.undo()
    "mod+shift+z" => session.redo()
    else => return
  }

  claim_key(event)
}

// Anywhere else, Space and Enter have to press the button that has the focus.
pub fn press_on_board(event: KeyEvent) {
  match event.key {
    " " => if not event.repeat { session.turn() }
    "Enter" => if event.shift { session.previous_word() } else { session.next_word() }
    else => return
  }

  claim_key(event)
}

fn letter_of(key: Str) -> Letter? {
  if key.size == 1 { Letter.of(key.upper_ascii()[0]) } else { none }
}

fn claim_key(event: KeyEvent) {
  event.prevent_default()
  focus.go_to_cursor()
}
