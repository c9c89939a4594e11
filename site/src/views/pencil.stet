// The buttons for working a puzzle out on the page.
import icons { Icon }
import ../keyboard
import ../session

pub view Pencil() {
  <div class="actions pencil" on.click={keyboard.return_focus(event)}>
    <button
      aria-pressed={session.is_striking}
      aria-keyshortcuts="."
      data-tip="Strike out lookalikes"
      data-tip-keys="."
      on.click={session.toggle_striking()}
    >
      <Icon name={icons.strikethrough}/>"Strike"
    </button>
    <button
      disabled={not session.can_undo}
      on.click={
        session.undo()
        if not session.can_undo { keyboard.leave_spent_button(event) }
      }
    >
      <Icon name={icons.undo_2}/>"Undo"
    </button>
    <button
      disabled={not session.can_redo}
      on.click={
        session.redo()
        if not session.can_redo { keyboard.leave_spent_button(event) }
      }
    >
      <Icon name={icons.redo_2}/>"Redo"
    </button>
  </div>
}
