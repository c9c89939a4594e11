import test_tabs { BrowserTab, css, open_tab }
import ./player { answer_of, board, current_word, open_day, square, squares_with, type_keys }

with test_tabs

test "typing runs on from word to word, and a solved board takes no more" {
  tab = open_tab("/")
  type_keys(tab, "BOAW")
  expect board(tab) == "BOAW.........."
  expect squares_with(tab, "in-word") == [3, 4, 5, 6] and tab.is_focused(square(4))
  expect tab.count(css(".board.solved")) == 0

  type_keys(tab, "AITABLEYESX")
  tab.press("backspace")
  expect board(tab) == answer_of(:monday) and tab.count(css(".board.solved")) == 1
}

test "a second click or a space switches direction" {
  tab = open_tab("/")
  tab.click(square(1))
  tab.click(square(1))
  type_keys(tab, "OI")
  expect board(tab) == ".O...I........"
  tab.press("space")
  expect squares_with(tab, "in-word") == [7, 8, 9, 10]
}

test "arrows turn, move, and stop at an edge" {
  tab = open_tab("/")
  for key in ["left", "down"] { tab.press(key) }
  expect squares_with(tab, "has-cursor") == [0] and squares_with(tab, "in-word") == [0, 4, 8, 12]
  for key in ["down", "down", "up", "right", "right"] { tab.press(key) }
  expect squares_with(tab, "has-cursor") == [5]
}

test "Enter goes round the words in either direction, with no click first" {
  tab = open_tab("/")
  tab.press("shift+enter")
  expect squares_with(tab, "in-word") == [3, 7, 11]
  tab.press("enter")
  tab.press("enter")
  expect squares_with(tab, "in-word") == [3, 4, 5, 6]
}

test "Backspace undoes typing across words, and stops at the start" {
  tab = open_tab("/")
  type_keys(tab, "BOAW")
  for _ in 0..2 { tab.press("backspace") }
  expect board(tab) == "BO............"
  for key in ["left", "left", "delete", "backspace"] { tab.press(key) }
  expect board(tab) == ".O............" and squares_with(tab, "has-cursor") == [0]
}

test "other keys, and the browser's shortcuts, enter nothing" {
  tab = open_tab("/")
  for key in ["1", "é", "ctrl+b", "alt+b", "escape"] { tab.press(key) }
  expect board(tab) == ".............."
}

test "wrong feet and unlisted words are marked, and keep the cursor in the word" {
  tab = open_tab("/")
  type_keys(tab, "BOX")
  expect squares_with(tab, "wrong-feet") == [2] and squares_with(tab, "has-cursor") == [2]
  expect tab.name_of(square(2)) == "Row 1, column 4: X, but has the feet of A"
  tab.click(square(0))
  type_keys(tab, "DOA")
  expect squares_with(tab, "wrong-feet").is_empty() and squares_with(tab, "unlisted") == [0, 1, 2]
}

test "an unlisted word is marked down as well as across" {
  tab = open_tab("/")
  type_keys(tab, "BOAWAITABLETES")
  expect squares_with(tab, "unlisted") == [3, 7, 11, 12, 13]
}

test "typing runs on to a word that's full but wrong, before an empty one" {
  tab = open_tab("/")
  tab.click(square(3))
  type_keys(tab, "WAIY")
  tab.click(square(0))
  type_keys(tab, "BOA")
  expect squares_with(tab, "has-cursor") == [3]
}

test "Space turns before a letter that goes down while it's held" {
  tab = open_day(:sunday)
  type_keys(tab, "MOP")
  tab.click(square(0))
  for key in ["space", "m"] { tab.key_down(key) }
  for key in ["space", "m"] { tab.key_up(key) }
  type_keys(tab, "OM")
  expect board(tab) == "MOPO...M".pad_end(24, fill: '.')
}

test "holding Space turns once" {
  tab = open_day(:sunday)
  tab.key_down("space")
  for _ in 0..5 { tab.key_repeat("space") }
  tab.key_up("space")
  expect current_word(tab) == "1 Down" and squares_with(tab, "has-cursor") == [0]
}

const board_keys = ["space", "enter", "right", "down", "backspace", "delete", ".", "b", "o"]

// All that the page says, and where its cursor and its focus are.
fn state_of(tab: BrowserTab) -> (Text, Text, Text) {
  (tab.screen(), tab.name_of(css(".square.has-cursor")), tab.name_of(css(":focus")))
}

test "any two keys do the same when they overlap as when they're pressed in turn" {
  set_time_limit(2m)
  first = each(board_keys)
  (quick, careful) = (open_tab("/"), open_tab("/", browser: "other"))
  for second in board_keys.filter(it => it != first) {
    for rising in [[first, second], [second, first]] {
      for key in [first, second] {
        quick.key_down(key)
        careful.press(key)
        expect state_of(quick) == state_of(careful)
      }

      for key in rising { quick.key_up(key) }
      expect state_of(quick) == state_of(careful)
    }
  }
}

test "Backspace goes from the first word down to the end of the last word across" {
  tab = open_tab("/")
  tab.click(square(13))
  type_keys(tab, "S")
  tab.click(square(0))
  tab.press("space")
  expect board(tab) == ".............S" and current_word(tab) == "1 Down"
  tab.press("backspace")
  expect board(tab) == ".............." and current_word(tab) == "6 Across"
  expect squares_with(tab, "has-cursor") == [13]
}
