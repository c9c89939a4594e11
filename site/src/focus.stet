// Puts the focus on the cursor's square, since Space and Enter only play while it's on the board.
// A new key or control needs one of these:
//
// - `go_to_cursor`, if the player has to look at the board next, as after typing or a lift.
// - `after_press`, if it may be pressed again and again, as a letter in the picker or Undo may.
// - Neither, if it only opens a dialog, which gives the focus back to it.
import browser
import ./calendar
import ./diary
import ./session

pub fn square_id(square: Int) -> HtmlName { "square-{square}" }

// This scrolls to the square if it's out of sight.
pub fn go_to_cursor() { Window.focus(square_id(session.cursor.square)) }

// A control that kept the focus after a click would be pressed again by Space or Enter. Someone who
// tabbed to it keeps their place, unless it `is_spent`, which means that the press turned it off.
pub fn after_press(event: PointerEvent, is_spent: Bool = false) {
  is_by_key = event.click_count == 0
  if not is_by_key { go_without_scrolling() } else if is_spent { go_to_cursor() }
}

// The board is first drawn when the saves are back, and a very short window then scrolls to it.
task start_on_board {
  run while diary.saves != :awaited

  go_to_cursor()
}

// However a day is opened, the keys go to its board, unless they're on a link that Tab reached.
task follow_day {
  run while diary.saves != :awaited
  restart on calendar.date

  await next_draw()
  if document.query_selector("a:focus-visible") is none { go_without_scrolling() }
}

// In a short window, scrolling to the square would take a control from under the pointer.
fn go_without_scrolling() {
  id = square_id(session.cursor.square)
  square = document.get_element_by_id(id) else panic("the cursor is off the board")
  square.focus(prevent_scroll: true)
}
