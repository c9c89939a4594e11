import ./views/board { Board }
import ./views/glyph { Lettering }

view Page() {
  <div class="page dark">
    <header>
      <h1><Lettering text="ONLY THE FEET SHOW" height={5}/></h1>
    </header>
    <main>
      <Board/>
    </main>
  </div>
}
