import ./alphabet { spell }
import ./samples { game_on, struck, typed }

fn doubts(game: Game) -> Text { letters_to_count(game).map(it => spell(it)).join(" ") }

test "a letter is still possible if a word that fits has it each way" {
  expect doubts(game_on(:friday)) == "CS A MR P A L O E S N O OU P HNR O U KMNR E N D S"
}

test "a right letter narrows its two words, and a wrong one changes nothing" {
  expect doubts(typed(game_on(:friday), "CAMP")) == "C A M P A L O E S N O O P HNR O U NR E N D S"
  expect doubts(typed(game_on(:friday), "SNA")) == doubts(game_on(:friday))
}

test "if the words settle every square, lookalikes are counted, except under a right letter" {
  expect doubts(typed(game_on(:monday), "DO")) == "BD O A W A ITY ITY A BD EL EL ITY EL S"
}

test "a struck wrong letter rules out its words, and a strike on the right one changes nothing" {
  expect doubts(struck(game_on(:friday), 0, "S")) == doubts(typed(game_on(:friday), "C"))
  expect doubts(struck(game_on(:friday), 0, "C")) == doubts(game_on(:friday))
}

test "struck wrong letters are left out when lookalikes are counted" {
  expect doubts(struck(struck(game_on(:monday), 0, "D"), 1, "GO"))
    == "B OU A W A ITY ITY A BD EL EL ITY EL S"
}
