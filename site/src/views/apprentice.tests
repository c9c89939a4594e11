import test_tabs { BrowserTab, css, open_tab }
import ../player { answer_of, is_striking, lift, open_day, remark, rub_out, square, type_keys }

with test_tabs

test "the apprentice follows a game from start to finish" {
  tab = open_tab("/")
  expect remark(tab).starts_with("Oops. I’ve vanished the crossword from the shins up.")
  type_keys(tab, "B")
  expect remark(tab) == "Those feet belong to G, O or U. It has to make a word in 2 Down too."
  type_keys(tab, "O")
  expect remark(tab) == "I’d know those feet anywhere. Only A stands like that."
  type_keys(tab, "AWAITABLETES")
  expect remark(tab)
    == "Every square is filled, but the spell holds. Have another look at 6 Across."
  tab.click(square(11))
  type_keys(tab, "Y")
  expect remark(tab).starts_with("You did it!")
}

test "a lifted square isn't said to rule out a second answer" {
  tab = open_tab("/")
  lift(tab)
  tab.click(square(1))
  expect remark(tab) == "Those feet belong to O or U. It has to make a word in 1 Across too."
}

test "news of a lift gives way to a win in another tab" {
  (tab, other) = (open_tab("/"), open_tab("/"))
  lift(tab)
  type_keys(other, answer_of(:monday))
  expect remark(tab).starts_with("You did it!")
}

type Move = letter | delete | rub_out | lift

test "after any move in another tab, the apprentice speaks of the board as it is" {
  (is_lift_refused, move) = (each(false, true), each(Move.all))
  if is_lift_refused and move == :lift { return }  // That's refused too, so it isn't a move.
  (tab, other) = (open_tab("/"), open_tab("/"))
  type_keys(tab, if is_lift_refused { "BOAWAITABLEYE" } else { "B" })
  lift(tab)
  match move {
    :letter => other.press("d")
    :delete => other.press("delete")
    :rub_out => rub_out(other)
    :lift => lift(other, left: 2)
  }

  // Turning the cursor twice gets a fresh remark about the same place.
  said = remark(tab)
  for _ in 0..2 { tab.click(css(".square.has-cursor")) }
  expect said == remark(tab)
}

test "the apprentice doesn't say that striking is on after another day has turned it off" {
  tab = open_day(:sunday)
  type_keys(tab, "MOP")
  for target in [square(1), "Strike", "Saturday, Mar 6", "Sunday, Mar 7"] { tab.click(target) }
  expect not is_striking(tab) and not remark(tab).contains("Striking is on")
  tab.click("Strike")
  expect is_striking(tab) and remark(tab).contains("Striking is on")
}

// Checks each sentence against the rest of the page, and fails on one that it doesn't know.
fn expect_true_remark(tab: BrowserTab) {
  said = remark(tab)
  cursor = tab.name_of(css(".square.has-cursor"))
  feet = (cursor.cut_text("the feet of ").1 else panic("it has no feet")).cut_text(", and your").0
  is_won = tab.count(css(".board.solved")) == 1
  expect said.starts_with("You did it!") == is_won
  if is_won { return }

  is_true = match said.words().list()[..3].join(" ") {
    "Striking is on." => is_striking(tab)
    "Striking is off," => not is_striking(tab)
    "Oops. I’ve vanished" => tab.count(css(".entry, .unstruck")) == 0
    "Every square is" => tab.count(css(".entry")) == tab.count(css(".square"))
    "Those feet belong" => said.contains(" to {feet}. ")
    "I’d know those" => said.contains(" Only {feet} stands")
    "More of this" => said.ends_with(" It’s {feet}.")
    "Up it goes!" => said.contains(" be {feet}.") and tab.count(css(".has-cursor.lifted")) == 1
    "Save it! The" => tab.is_enabled(css(".lift"))
    "I can’t strike" => tab.count(css(".reel.has-cursor button:not(.struck)")) == 1
    else => false
  }

  expect is_true
}

// Each of these leaves the apprentice with something to say.
type Start = fresh | typed | striking | not_striking | last_letter | lifted | lift_refused | won

fn Start.reach(self, tab: BrowserTab) {
  match self {
    :fresh => {}
    :typed => type_keys(tab, "B")
    :striking => type_keys(tab, "B.")
    :not_striking => type_keys(tab, "B..")
    :last_letter => type_keys(tab, ".BD")
    :lifted => lift(tab)
    :lift_refused => {
      type_keys(tab, "BOAWAITABLEYE")
      lift(tab)
    }
    :won => type_keys(tab, answer_of(:monday))
  }
}

type Change = key(Text) | other_day | reload | other_tab

const changes: List<Change> = [:other_day, :reload, :other_tab]
  + [".", "o", "space", "enter", "backspace", "ctrl+z"].map(key => Change.key(key))

test "whatever the apprentice has said, and whatever changes next, the remark is true of the page" {
  (start, change) = (each(Start.all), each(changes))
  tab = open_tab("/")
  start.reach(tab)
  expect_true_remark(tab)
  match change {
    :key(key) => tab.press(key)
    :other_day => {
      tab.click("Saturday, Mar 6")
      expect_true_remark(tab)
      tab.back()
    }
    :reload => tab.reload()
    :other_tab => {
      other = open_tab("/")
      other.press("d")
      expect_true_remark(tab)
      other.press("ctrl+z")
    }
  }

  expect_true_remark(tab)
}

test "news goes at the next press, even one that moves and changes nothing" {
  tab = open_tab("/")
  tab.press(".")
  expect remark(tab).starts_with("Striking is on.")
  tab.press(each("left", "delete"))
  expect remark(tab).starts_with("Oops.")
}

test "a square with extra height says why" {
  // Saturday's MULL and MOIST could otherwise be HULL and HOIST.
  tab = open_day(:saturday)
  tab.click(square(3))
  expect remark(tab) == "More of this one shows, to rule out a second answer. It’s M."
}
