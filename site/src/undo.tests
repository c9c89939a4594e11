import test_tabs { BrowserTab, open_tab }
import ./player {
  answer_of, board, crossed, current_word, fill_all_but_b, lift, lifts, open_day, remark, rub_out,
  small_letters, square, squares_with, strike, type_keys,
}
import ./saves { storage_key }

with test_tabs

fn has_no_moves(tab: BrowserTab) -> Bool { tab.is_disabled("Undo") and tab.is_disabled("Redo") }

test "letters and strikes are undone and redone a move at a time, until a new move" {
  (undo, redo) = each(("Undo", "Redo"), ("ctrl+z", "ctrl+shift+z"), ("meta+z", "meta+shift+z"))
  tab = open_tab("/")
  expect has_no_moves(tab)
  type_keys(tab, "B")
  strike(tab, 0, "B")
  expect first_square(tab) == (".", "B") and small_letters(tab, 0) == "D"
  type_keys(tab, "B")
  expect first_square(tab) == ("B", "")

  for step in [(undo, (".", "B")), (undo, ("B", "")), (redo, (".", "B"))] {
    if step.0.contains("+") { tab.press(step.0) } else { tab.click(step.0) }
    expect first_square(tab) == step.1 and tab.is_enabled("Redo")
  }

  type_keys(tab, "D")
  expect first_square(tab) == ("D", "B") and tab.is_disabled("Redo")
}

// Its letter, and those that are struck.
fn first_square(tab: BrowserTab) -> (Text, Text) { (board(tab).first_bytes(1), crossed(tab)[0]) }

test "Undo and Redo put the cursor where the move was made" {
  tab = open_tab("/")
  tab.press("space")
  type_keys(tab, "BA")
  tab.click(square(13))
  tab.press("space")
  tab.click("Undo")
  expect board(tab) == "B............." and tab.is_focused(square(4))
  expect squares_with(tab, "in-word") == [0, 4, 8, 12]
  tab.click(square(13))
  tab.click("Redo")
  expect board(tab) == "B...A........." and tab.is_focused(square(4))
}

test "a press that changes nothing isn't a move, and leaves Redo on" {
  tab = open_tab("/")
  type_keys(tab, "BO")
  tab.click("Undo")
  for key in ["delete", "left", "b", "left", ".", "x", "delete", ".", "right", "right", ".", "a"] {
    tab.press(key)
  }

  lift(tab)
  tab.click("Redo")
  expect board(tab) == "BO............"
  for _ in 0..2 { tab.click("Undo") }
  expect board(tab) == ".............." and tab.is_disabled("Undo")
}

test "a strike that a lift has cleared doesn't come back, and nor does the lift" {
  tab = open_tab("/")
  fill_all_but_b(tab)
  strike(tab, 8, "DDB")
  lift(tab)
  for button in ["Undo", "Redo"] {
    tab.click(button)
    expect board(tab) == "BOAWAITA.LEYES" and crossed(tab) == ["", "", "", ""]
    expect lifts(tab) == ["Row 3, column 2: waist"] and tab.is_enabled("Lift the spell, 2 left")
  }

  expect remark(tab).ends_with("so I’ve cleared those strikes.")
}

test "Undo reaches past a lift, and takes back rubbing out as one move" {
  tab = open_day(:friday)
  strike(tab, 16, "AK")
  tab.click(square(0))
  type_keys(tab, "CAMP")
  rub_out(tab)
  lift(tab)
  expect lifts(tab) == ["Row 4, column 4: ankles"]

  tab.click("Undo")
  expect board(tab) == "CAMP" + ".".repeat(17) and small_letters(tab, 16) == "HMR"
  expect lifts(tab) == ["Row 4, column 4: ankles"] and tab.is_enabled("Lift the spell, 2 left")
  tab.click(square(16))
  expect crossed(tab) == ["", "", "", "A"]

  tab.click("Undo")
  expect board(tab) == "CAM" + ".".repeat(18) and squares_with(tab, "has-cursor") == [3]
}

test "a restored board can't be undone, but rubbing it out can" {
  tab = open_tab("/")
  type_keys(tab, answer_of(:monday))
  tab.press("ctrl+z")
  expect board(tab) == answer_of(:monday) and not tab.is_visible("Undo")
  rub_out(tab)
  tab.click("Undo")
  tab.press(each("ctrl+z", "ctrl+shift+z"))
  expect board(tab) == answer_of(:monday) and tab.is_visible("The spell is broken")
}

test "moves are forgotten on a reload, or once another day has been opened" {
  tab = open_tab("/")
  type_keys(tab, "BO")
  tab.click("Undo")
  if each(true, false) {
    tab.reload()
  } else {
    tab.click("Tuesday, Mar 2")
    expect has_no_moves(tab)
    tab.back()
  }

  tab.press("ctrl+z")
  expect has_no_moves(tab) and board(tab) == "B............."
}

test "moves can be undone when nothing can be saved" {
  tab = open_tab("/")
  type_keys(tab, "B")
  tab.set_storage_full(true)
  type_keys(tab, "OA")
  for _ in 0..2 { tab.click("Undo") }
  expect board(tab) == "B............."
}

test "a strike in another tab shows, and ends Undo" {
  (first, second) = (open_tab("/"), open_tab("/"))
  type_keys(first, "BO")
  strike(second, 6, "I")
  expect small_letters(first, 6) == "TY" and has_no_moves(first) and second.is_enabled("Undo")

  // Its next move is the only one that it can undo.
  type_keys(first, "A")
  for _ in 0..2 { first.press("ctrl+z") }
  expect board(first) == "BO............" and small_letters(first, 6) == "TY"
  expect has_no_moves(second)
}

type Elsewhere = strike | lift | retyping

test "Undo and Redo leave alone whatever a frozen tab has missed" {
  (move, key) = (each(Elsewhere.all), each("ctrl+z", "ctrl+shift+z"))

  // The other tab is in another browser, so that this one hears nothing of it.
  (tab, other) = (open_tab("/"), open_tab("/", browser: "other"))
  type_keys(tab, "BOA")
  tab.click("Undo")
  other.store(:unsent, storage_key, tab.stored(:unsent, storage_key))
  match move {
    :strike => strike(other, 6, "I")
    :lift => lift(other)
    :retyping => for it in ["right", "delete", "o"] { other.press(it) }
  }

  save = other.stored(:unsent, storage_key)
  tab.store(:unsent, storage_key, save, is_heard: false)
  expect tab.is_enabled("Undo") and tab.is_enabled("Redo")
  tab.press(key)
  expect board(tab) == "BO............" and has_no_moves(tab)
  expect small_letters(tab, 6) == if move == :strike { "TY" } else { "" }
  expect tab.stored(:unsent, storage_key) == save
}

test "Undo stays on while another tab plays another day, or changes nothing" {
  (tab, other) = (open_tab("/"), open_tab("/"))
  type_keys(tab, "BO")
  type_keys(other, "B")
  other.click("Tuesday, Mar 2")
  type_keys(other, "AMP")
  tab.click("Undo")
  expect board(tab) == "B............." and board(other).starts_with("AMP")
}

test "undoing a rubbing out puts the cursor where it was just before, and so does redoing it" {
  tab = open_day(:sunday)
  type_keys(tab, "MOP")
  tab.click(square(13))
  expect tab.name_of(square(13)).starts_with("Row 4, column 3:")
  tab.press("space")
  rub_out(tab)
  expect squares_with(tab, "has-cursor") == [0] and current_word(tab) == "1 Across"
  for step in [("Undo", "MOP"), ("Redo", "...")] {
    tab.click(step.0)
    expect board(tab) == step.1 + ".".repeat(21)
    expect squares_with(tab, "has-cursor") == [13] and current_word(tab) == "3 Down"
  }
}
