import ./calendar
import ./keyboard
import ./rules/week { weekday_of }
import ./views/board { Board }
import ./views/families { Families }
import ./views/glyph { Lettering }
import ./views/picker { Picker }

view Page() {
  <div class="page dark" on.keydown={keyboard.press(event)}>
    <header>
      <h1><Lettering text="ONLY THE FEET SHOW" height={5}/></h1>
    </header>
    <main>
      <div class="stage"><Board/></div>
      <div class="desk"><Picker/></div>
    </main>
    <Families height={weekday_of(calendar.date).showing}/>
  </div>
}
