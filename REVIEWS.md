# Reviews

## 2027-01-08, at b8d27eb

### What was tried

The built page was played in Chromium, by key, mouse and touch. No real phone was used.

- **Puzzles.** A separate model checked all 21,915 from 2015 to 2074. Each has one filling, no needless
  height, no repeated word and no added word. On some 570 dates the page's squares matched it, and no
  day took over 0.15 seconds to open.
- **Play.** 2,700 random steps in two tabs, with letters, strikes, 50 lifts, Undo, Redo, rubbing out and
  reloads, all agreed with a model of README.md's rules.
- **Saves.** A killed browser, a tab brought back by Back, edited saves, full storage, ten years of
  saved days, and a win that was rubbed out and undone.
- **The rest.** 275 phone sizes from 360 by 640 to 430 by 932, double clicks, held keys, Undo on other
  keyboard layouts, far time zones, and odd dates in the address.

No proved rule was broken. The four bugs are small, and Undo brings back the letters that they cost.

### Bugs, worst first

1. **Space is lost if the next letter goes down before Space comes up,** as it often does in quick typing.
   - Input: on `?day=2027-03-07`, type MOP and click row 1, column 1. Press Space, press M, let go of
     both, and type OM.
   - Right: MOM goes in 1 Down, and MOP stays, since README.md says that Space switches between across
     and down. That's what happens if Space comes up first.
   - Seen: the cursor never turns, and MOM is typed over MOP in 1 Across.
2. **The apprentice says that striking is on when it's off.**
   - Input: on `?day=2027-03-07`, type MOP, click the O, and click Strike. Click Saturday, and then
     Sunday. Type C, to strike it out as the apprentice says.
   - Right: striking is off whenever a day is opened, so the apprentice shouldn't say that it's on.
   - Seen: the button is off, but the apprentice says "Striking is on. Type or pick a letter to strike it
     out or bring it back." The C replaces the O, which leaves MCP.
3. **After the browser's Back button, Space moves the cursor to another square.**
   - Input: on `?day=2027-03-06`, click Sunday, click row 3, column 3, go Back, and press Space.
   - Right: Saturday's cursor is at the start of 1 Across and the focus is on the board, so Space should
     turn it to 1 Down.
   - Seen: the cursor jumps to row 3, column 5, in 5 Across, and still faces across.
4. **With a wider serif font, the picker or Strike and Undo run off a phone's first screen.**
   - Input: set the browser's serif font to DejaVu Serif, and open a fresh `?day=2027-03-07` at 360 by 640
     and at 360 by 740.
   - Right: the whole picker, Strike and Undo are on the first screen, as README.md and the ticket say.
   - Seen: the greeting takes four lines. At 360 by 640 the picker ends 13 pixels below the screen, and
     at 360 by 740 Strike and Undo end 14 below it. Everything fits in Liberation Serif, Chromium's
     default here, but text about 14% wider takes the fourth line. A real phone's font wasn't tried.

### Known gaps, for the owner to decide

- **Two tabs that save at the same moment lose letters without warning, even on different days.** Typing
  by turns with no pause, on 2027-03-07 and 2027-03-06, left `MOPON.U...` of MOPONESMUN. With 50
  milliseconds between keys nothing was lost, so one person is unlikely to meet it.
- **Two days have one word too few that needs its crossings,** 2016-01-06 and 2073-08-07, as README.md's
  open question says. No other day from 2015 to 2074 is past a limit.
- **Answers come back.** From 2027 to 2036, 104 days repeat an earlier answer of those years, the
  soonest after 371 days.
- **A tab that's still running an earlier version didn't do what README.md says.** Beside this version,
  a tab of a45f834 dropped no strikes. It didn't save its move at all, and said "Your changes couldn't
  be saved on this device."

## 2027-01-08, a second review, at 2625d12

### What was tried

The code is the same as above, so that review's bugs still stand. This one looked elsewhere, on the built
page in Chromium. No real phone or tablet was used.

- **Saves.** Typing just after a killed browser is reopened, and playing with site data blocked.
- **Screens.** The lift button and sideways scrolling at every other width from 280 to 1,100, tablets,
  phones held sideways, and the dialogs on small screens.
- **Dialogs and days.** Keys and Back while each dialog is open, going on from a win, a double tap on a
  lift that scrolls the page, odd searches, and eight browser languages.
- **Play.** 1,053 random steps by key, mouse and touch, with dialogs, Back, Forward, resizing and 15 wins.
  None changed another day's save, gave back a lift, left the board unlike its save or caused an error.
- **Ink.** At each weekday's height, lookalikes' feet are drawn alike, and no other two letters' are.

No proved rule was broken. The first bug loses work, but only in a brief moment. The other two are small.

### Bugs, worst first

1. **After a crash, a key pressed as the page opens loses the latest play for good, on other days too.**
   - Input: on `?day=2027-03-01`, win with BOAWAITABLEYES. On `?day=2027-03-07`, type MOPONES and lift.
     Kill the browser a second later. Open `?day=2027-03-07` again, and press M as soon as the board shows.
   - Right: MOPONES is in, two lifts are left and Monday is restored, since README.md says that progress
     is kept "even after a crash". That's what happens if the key comes later.
   - Seen: the board is blank at first. After the key, Sunday has only the M and three lifts, and Monday
     is blank. Nothing is said, and a reload brings nothing back. A day won in an earlier run of the
     browser was kept.
   - The board was blank for about 0.1 seconds. With the processor slowed 6 times that was 0.3 to 0.4,
     and slowed 20 times it was 1.8. Each of the 9 keys sent in that moment lost the play.
2. **From 737 to 787 pixels wide, the lift button's label and stars don't fit inside it.** That takes in
   small tablets held upright, and some phones held sideways.
   - Input: open `?day=2027-03-07` at 744 by 1133, or at 740 by 360.
   - Right: the whole label and all three stars are inside the button. The ticket called the same thing
     wrong at 320 wide, and the stars are all that shows how many lifts are left.
   - Seen: it reads "ift the spell", and half of the third star is gone. They run 10 to 11 pixels past
     each end, and 5 at 768 by 1024.
3. **Space and Enter don't work on a day that's opened by the "Try" button after a win.**
   - Input: win `?day=2027-03-06`, and click "Try Sunday’s soles". Press Space, and type MOM.
   - Right: MOM goes in 1 Down. "How to play" says that Space turns, and it does if Sunday is opened by
     its address.
   - Seen: the cursor shows on the board, but nothing has the focus. Space doesn't turn it, and MOM goes
     in 1 Across. In a short window Space scrolls the page, and Enter doesn't go to the next word. Both
     are also lost after a click on a day in the week's strip, where the link keeps the focus.

### Known gaps, for the owner to decide

- **If the browser can't save, the page says so only once.** After Dismiss, later moves go unsaved with
  no more said. Until then the notice covers six of the picker's letters at 360 by 640, and Strike and
  Undo at 390 by 844.
