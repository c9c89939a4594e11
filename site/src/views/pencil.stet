// The buttons for working a puzzle out on the page.
import icons { Icon }
import ../focus
import ../session

pub view Pencil() {
  <div class="actions pencil" on.click={focus.after_press(event)}>
    <button
      aria-pressed={session.is_striking}
      aria-keyshortcuts="."
      data-tip="Strike out lookalikes"
      data-tip-keys="."
      on.click={session.toggle_striking()}
    >
      <Icon name={icons.strikethrough}/>"Strike"
    </button>
    <button
      disabled={not session.can_undo}
      on.click={
        session.undo()
        focus.after_press(event, is_spent: not session.can_undo)
      }
    >
      <Icon name={icons.undo_2}/>"Undo"
    </button>
    <button
      disabled={not session.can_redo}
      on.click={
        session.redo()
        focus.after_press(event, is_spent: not session.can_redo)
      }
    >
      <Icon name={icons.redo_2}/>"Redo"
    </button>
  </div>
}
