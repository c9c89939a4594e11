# Reviews

## 2027-01-08, at b8d27eb

### What was tried

The built page was played in Chromium, by key, mouse and touch. No real phone was used.

- **Puzzles.** A separate model checked all 21,915 from 2015 to 2074. Each has one filling, no needless
  height, no repeated word and no added word. On some 570 dates the page's squares matched it, and no
  day took over 0.15 seconds to open.
- **Play.** 2,700 random steps in two tabs, with letters, strikes, 50 lifts, Undo, Redo, rubbing out and
  reloads, all agreed with a model of README.md's rules.
- **Saves.** A killed browser, a tab brought back by Back, edited saves, full storage, ten years of
  saved days, and a win that was rubbed out and undone.
- **The rest.** 275 phone sizes from 360 by 640 to 430 by 932, double clicks, held keys, Undo on other
  keyboard layouts, far time zones, and odd dates in the address.

No proved rule was broken. The four bugs are small, and Undo brings back the letters that they cost.

### Bugs, worst first

1. **Space is lost if the next letter goes down before Space comes up,** as it often does in quick typing.
   - Input: on `?day=2027-03-07`, type MOP and click row 1, column 1. Press Space, press M, let go of
     both, and type OM.
   - Right: MOM goes in 1 Down, and MOP stays, since README.md says that Space switches between across
     and down. That's what happens if Space comes up first.
   - Seen: the cursor never turns, and MOM is typed over MOP in 1 Across.
2. **The apprentice says that striking is on when it's off.**
   - Input: on `?day=2027-03-07`, type MOP, click the O, and click Strike. Click Saturday, and then
     Sunday. Type C, to strike it out as the apprentice says.
   - Right: striking is off whenever a day is opened, so the apprentice shouldn't say that it's on.
   - Seen: the button is off, but the apprentice says "Striking is on. Type or pick a letter to strike it
     out or bring it back." The C replaces the O, which leaves MCP.
3. **After the browser's Back button, Space moves the cursor to another square.**
   - Input: on `?day=2027-03-06`, click Sunday, click row 3, column 3, go Back, and press Space.
   - Right: Saturday's cursor is at the start of 1 Across and the focus is on the board, so Space should
     turn it to 1 Down.
   - Seen: the cursor jumps to row 3, column 5, in 5 Across, and still faces across.
4. **With a wider serif font, the picker or Strike and Undo run off a phone's first screen.**
   - Input: set the browser's serif font to DejaVu Serif, and open a fresh `?day=2027-03-07` at 360 by 640
     and at 360 by 740.
   - Right: the whole picker, Strike and Undo are on the first screen, as README.md and the ticket say.
   - Seen: the greeting takes four lines. At 360 by 640 the picker ends 13 pixels below the screen, and
     at 360 by 740 Strike and Undo end 14 below it. Everything fits in Liberation Serif, Chromium's
     default here, but text about 14% wider takes the fourth line. A real phone's font wasn't tried.

### Known gaps, for the owner to decide

- **Two tabs that save at the same moment lose letters without warning, even on different days.** Typing
  by turns with no pause, on 2027-03-07 and 2027-03-06, left `MOPON.U...` of MOPONESMUN. With 50
  milliseconds between keys nothing was lost, so one person is unlikely to meet it.
- **Two days have one word too few that needs its crossings,** 2016-01-06 and 2073-08-07, as README.md's
  open question says. No other day from 2015 to 2074 is past a limit.
- **Answers come back.** From 2027 to 2036, 104 days repeat an earlier answer of those years, the
  soonest after 371 days.
- **A tab that's still running an earlier version didn't do what README.md says.** Beside this version,
  a tab of a45f834 dropped no strikes. It didn't save its move at all, and said "Your changes couldn't
  be saved on this device."
