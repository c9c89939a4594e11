import test_tabs { BrowserTab, TabStorageArea, css, open_tab, wait }
import ./player {
  answer_of, board, lift, lifts, open_day, remark, rub_out, small_letters, square, squares_with,
  strike, type_keys,
}
import ./saves { diary_text, storage_key, store_save }

with test_tabs

test "letters and lifts outlast a reload" {
  tab = open_tab("/")
  type_keys(tab, "BO")
  lift(tab)
  tab.reload()
  expect board(tab) == "BO............" and squares_with(tab, "lifted") == [5]
  expect tab.name_of(square(5)) == "Row 2, column 3: empty, with the feet of I or T"
  expect tab.is_enabled("Lift the spell, 2 left")
}

// A browser that's killed loses its latest writes, except those in the area :unsent.
test "letters and lifts outlast a crash" {
  tab = open_tab("/")
  type_keys(tab, "BO")
  lift(tab)
  for area in TabStorageArea.all.filter(it => it != :unsent) {
    for key in tab.stored_keys(area) { tab.store(area, key, none, is_heard: false) }
  }

  tab.reload()
  expect board(tab) == "BO............" and squares_with(tab, "lifted") == [5]
}

test "two tabs share one board and three lifts" {
  (first, second) = (open_tab("/"), open_tab("/"))
  type_keys(first, "B")
  second.click(square(3))
  type_keys(second, "W")
  lift(first)
  lift(second, left: 2)
  wait(1s)
  lift(first, left: 1)
  for tab in [first, second] {
    expect board(tab) == "B..W.........." and tab.is_disabled("Lift the spell, 0 left")
  }
}

test "two tabs share their strikes" {
  (first, second) = (open_tab("/"), open_tab("/"))
  strike(first, 6, "I")
  strike(second, 6, "Y")
  for tab in [first, second] { expect small_letters(tab, 6) == "T" }
}

test "the game can be played when nothing can be saved" {
  tab = open_tab("/")
  tab.set_storage_full(true)
  type_keys(tab, "BOA")
  expect board(tab) == "BOA..........."
}

test "if the storage fills up partway, moves aren't undone by the last save" {
  tab = open_tab("/")
  type_keys(tab, "B")
  tab.set_storage_full(true)
  lift(tab)
  type_keys(tab, "OA")
  expect board(tab) == "BOA..........." and tab.is_enabled("Lift the spell, 2 left")
}

test "a save that can't be read gives a fresh board" {
  tab = open_tab("/")
  type_keys(tab, "BOA")
  tab.store(:unsent, storage_key, "[oops")
  tab.reload()
  type_keys(tab, "D")
  expect board(tab) == "D............."
}

// Monday's board with three letters and two lifts, as the first release saved it.
const first_releases_save =
  `{"fingerprint":"aae16604","entries":"BO...........S","lifted":[1,5],"is_solved":false}`

test "a board that the first release saved still opens" {
  tab = open_tab("/")
  store_save(tab, "2027-03-01", first_releases_save, area: :local)
  tab.reload()
  expect board(tab) == "BO...........S" and squares_with(tab, "lifted") == [1, 5]
}

test "lifts that were saved without heights keep theirs, through later moves too" {
  tab = open_day(:thursday)
  save =
    `{"fingerprint":"89ad8e53","entries":"....................","lifted":[16,0],"is_solved":false}`
  store_save(tab, "2027-03-04", save, area: each(:unsent, :local))
  for typed in ["", "ORB"] {
    type_keys(tab, typed)
    tab.reload()
    expect lifts(tab) == ["Row 1, column 1: shins", "Row 5, column 2: ankles"]
    expect tab.is_enabled("Lift the spell, 1 left")
  }
}

test "a save from before strikes opens with its letters, its lifts at their heights, and none" {
  tab = open_tab("/")
  save = `{"fingerprint":"aae16604","entries":"BO...........S","lifted":[1,5],"heights":[10,8],`
    + `"is_solved":false}`
  store_save(tab, "2027-03-01", save)
  tab.reload()
  expect board(tab) == "BO...........S" and tab.count(css(".unstruck, .struck")) == 0
  expect lifts(tab) == ["Row 1, column 3: head", "Row 2, column 3: waist"]
}

test "a save from before the added words keeps its letters, strikes and lift, and can be won" {
  tab = open_day(:friday)
  save = `{"fingerprint":"eb2e460f","entries":"CAMP.................","lifted":[13],"heights":[5],`
    + `"strikes":["","","","","","","","","","","","","","","","","AK","","","",""],`
    + `"is_solved":false,"revision":7}`
  store_save(tab, "2027-03-05", save)
  tab.reload()
  expect board(tab) == "CAMP................." and lifts(tab) == ["Row 4, column 1: ankles"]
  expect small_letters(tab, 16) == "HMNR" and tab.is_enabled("Lift the spell, 2 left")
  type_keys(tab, answer_of(:friday))
  expect tab.is_visible("The spell is broken")
}

test "on a day that now shows more, a save keeps its letters and its lift, and its strikes are tidied" {
  tab = open_tab("/?day=2027-03-08")
  save = `{"fingerprint":"5f8681d6","entries":"BOAFUND.......","lifted":[12],"heights":[8],`
    + `"strikes":["","","","","","","","","","","","D","",""],"is_solved":false,"revision":9}`
  store_save(tab, "2027-03-08", save)
  tab.reload()
  expect board(tab) == "BOAFUND......." and lifts(tab) == ["Row 4, column 2: waist"]
  expect tab.name_of(square(11)) == "Row 4, column 1: empty, with the feet of D"
  expect tab.is_enabled("Lift the spell, 2 left")
}

test "the first release's board outlasts playing another day, and can be added to or rubbed out" {
  tab = open_day(:tuesday)
  store_save(tab, "2027-03-01", first_releases_save, area: :local, is_heard: false)
  type_keys(tab, "A")
  tab.click("Monday, Today")
  tab.click(square(3))
  type_keys(tab, "W")
  tab.reload()
  expect board(tab) == "BO.W.........S"

  rub_out(tab)
  tab.reload()
  expect board(tab) == ".............." and squares_with(tab, "lifted") == [1, 5]
}

test "one day's damaged save doesn't lose another day" {
  tab = open_day(:tuesday)
  text = diary_text([("2027-03-01", first_releases_save), ("2027-03-02", each(`{}`, "null"))])
  tab.store(each(:unsent, :local), storage_key, text)
  tab.reload()
  type_keys(tab, "A")
  tab.visit("/")
  expect board(tab) == "BO...........S"
}

// A save with every part that this version writes.
const latest_save = `{"fingerprint":"aae16604","entries":"BO...........S","lifted":[1,5],`
  + `"heights":[8,8],"strikes":["D"],"is_solved":false,"revision":7}`

test "whatever is in one day's save, the others are kept" (part: SavePart, junk: Junk) {
  damaged = latest_save.replace(part.text, junk.json())
  text = diary_text([("2027-02-22", damaged), ("2027-03-01", latest_save)])
  read_back = read_diary(text) else panic("every day was lost")
  expect read_back.days.get("2027-03-01").map(it => json.encode(it)) == latest_save
}

table SavePart | text: Str {
  whole        | latest_save
  fingerprint  | `"aae16604"`
  entries      | `"BO...........S"`
  lifted       | "[1,5]"
  one_lift     | "5"
  heights      | "[8,8]"
  each_height  | "8"
  strikes      | `["D"]`
  one_strike   | `"D"`
  is_solved    | "false"
  revision     | "7"
}

type Junk = null | number(Int) | text(Text) | list(List<Bool>) | object(Map<Text, Int>)

fn Junk.json(self) -> Text {
  match self {
    :null => "null"
    :number(value) => json.encode(value)
    :text(value) => json.encode(value)
    :list(value) => json.encode(value)
    :object(value) => json.encode(value)
  }
}

// March 1's board, with three letters and two lifts.
const two_lifts = Progress {
  fingerprint: "aae16604",
  entries: "BO...........S",
  lifted: [1, 5],
  is_solved: false,
}

test "a date whose puzzle has changed starts afresh" {
  tab = open_tab("/?day=2027-02-22")
  store_save(tab, "2027-02-22", first_releases_save)
  tab.reload()
  expect board(tab) == ".............." and tab.is_enabled("Lift the spell, 3 left")
}

test "a restored day keeps its tick when its puzzle changes, until it's played again" {
  tab = open_tab("/?day=2027-02-22")
  won = Progress { ..two_lifts, entries: answer_of(:monday), is_solved: true }
  store_save(tab, "2027-02-22", json.encode(won))
  tab.reload()
  expect board(tab) == ".............." and tab.is_enabled("Lift the spell, 3 left")
  expect tab.is_visible("Monday, Feb 22, restored") and tab.count(css(".tick")) == 1
  type_keys(tab, "A")
  expect tab.is_visible("Monday, Feb 22") and tab.count(css(".tick")) == 0
}

// A tab that's frozen, or in the browser's back/forward cache, isn't told what another one saves.
fn tab_that_missed(save: Progress) -> BrowserTab {
  tab = open_tab("/")
  type_keys(tab, "B")
  tab.click(square(3))
  store_save(tab, "2027-03-01", json.encode(save), is_heard: false)
  tab
}

test "typing in a tab that missed some moves doesn't undo them" {
  tab = tab_that_missed(two_lifts)
  type_keys(tab, "W")
  expect board(tab) == "BO.W.........S" and tab.is_enabled("Lift the spell, 1 left")
}

test "a tab that missed a strike keeps it, and can't strike the last letter" {
  tab = tab_that_missed(Progress {
    ..two_lifts,
    lifted: [],
    strikes: ["", "", "", "", "", "", "IY"],
  })

  strike(tab, 6, each("I", "T"))
  expect small_letters(tab, 6) == "T" and board(tab) == "BO...........S"
}

test "a tab that missed two lifts only has the third" {
  tab = tab_that_missed(two_lifts)
  lift(tab)
  expect squares_with(tab, "lifted") == [1, 5, 6] and tab.is_disabled("Lift the spell, 0 left")
}

test "a tab that missed all three lifts has none, and doesn't say to save one" {
  tab = tab_that_missed(Progress { ..two_lifts, lifted: [1, 5, 6] })
  lift(tab)
  expect squares_with(tab, "lifted") == [1, 5, 6] and tab.is_disabled("Lift the spell, 0 left")
  expect remark(tab) == "I’d know those feet anywhere. Only W stands like that."
}

test "a tab that missed the win says so, and spends no lift" {
  tab = tab_that_missed(Progress { ..two_lifts, entries: answer_of(:monday) })
  lift(tab)
  expect remark(tab).starts_with("You did it!") and squares_with(tab, "lifted") == [1, 5]
}

test "rubbing out in a tab that missed some lifts doesn't give them back" {
  tab = tab_that_missed(two_lifts)
  rub_out(tab)
  expect board(tab) == ".............." and tab.is_enabled("Lift the spell, 1 left")
}
