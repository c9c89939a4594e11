// The buttons for working a puzzle out on the page.
import icons { Icon }
import ../keyboard
import ../session

pub view Pencil() {
  <div class="actions pencil" on.click={keyboard.return_focus(event)}>
    <button
      aria-pressed={session.is_striking}
      aria-keyshortcuts="."
      data-tip="Strike out lookalikes"
      data-tip-keys="."
      on.click={session.toggle_striking()}
    >
      <Icon name={icons.strikethrough}/>"Strike"
    </button>
  </div>
}
