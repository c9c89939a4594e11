import ./keyboard
import ./views/board { Board }
import ./views/glyph { Lettering }

view Page() {
  <div class="page dark" on.keydown={keyboard.press(event)}>
    <header>
      <h1><Lettering text="ONLY THE FEET SHOW" height={5}/></h1>
    </header>
    <main>
      <Board/>
    </main>
  </div>
}
