// Draws the game's own alphabet.
import ../rules/alphabet { Letter, feet, strokes_of }
import ../rules/height { Height }
import ../rules/strokes { path }

// A letter that's as tall as the text around it. It's solid up to `height`, and faint above.
pub view Glyph(letter: Letter, height: Height) {
  <svg viewBox="-150 -1950 1600 2100" aria-hidden="true">
    <path class="body" d={path(strokes_of(letter))}/>
    <path class="feet" d={path(feet(letter, height))}/>
  </svg>
}

pub view Lettering(text: Str, height: Height) {
  <span class="lettering" role="img" aria-label={text}>
    for i, byte in text.bytes key i {
      if Letter.of(byte) is some(letter) {
        <Glyph letter={letter} height={height}/>
      } else {
        <span class="space"></span>
      }
    }
  </span>
}
