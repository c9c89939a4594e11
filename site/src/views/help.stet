import ./glyph { Lettering }
import ./popup { Popup }

const ankles = 5

pub view Help(on.close) {
  <Popup title="How to play" on.close={on.close()}>
    <p>"Put a letter on every scrap, so that each row and column is a word from the word list."</p>
    <figure>
      <div><Lettering text="WEB" height={ankles}/><Lettering text="WED" height={ankles}/></div>
      <figcaption>"B and D have the same feet, so a row could be either of these."</figcaption>
    </figure>
    <figure>
      <div><Lettering text="BOX" height={ankles}/><Lettering text="DOX" height={ankles}/></div>
      <figcaption>
        "But only one of them makes a listed word in the column that crosses it."
      </figcaption>
    </figure>
    <ul>
      <li>
        <strong>"There’s only one answer. "</strong>
        "Where two would fit, a square shows more of its letter."
      </li>
      <li>
        <strong>"You can lift the spell three times. "</strong>
        "A lift goes to the square with the most letters still possible, going by the listed words "
        "across and down that fit the feet and the letters you have right. It shows just enough to "
        "rule out at least half of the wrong ones. If the words settle every square, it counts "
        "lookalikes instead. It never counts a wrong letter that you’ve struck."
      </li>
      <li>
        <strong>"Strike out what you’ve ruled out. "</strong>
        "While Strike is on, typing or picking a lookalike strikes it out or brings it back, and "
        <kbd>"Delete"</kbd>
        " brings back all of the square’s. An empty square shows the rest, small, "
        "and one always has to be left. The full stop key turns striking on and off."
      </li>
      <li>
        <strong>"Undo takes back a move, "</strong>
        "but never a lift, until you reload or open another day. "<kbd>"Ctrl+Z"</kbd>" undoes and "
        <kbd>"Ctrl+Shift+Z"</kbd>" redoes, with "<kbd>"Cmd"</kbd>" on a Mac."
      </li>
      <li><strong>"Less shows each day, "</strong>"from Monday’s shins to Sunday’s soles."</li>
    </ul>
    <p class="keys">
      "Type letters, or pick them from the columns. The arrow keys move, "
      <kbd>"Space"</kbd>" or a second click turns, and "<kbd>"Enter"</kbd>" goes to the next word."
    </p>
  </Popup>
}
