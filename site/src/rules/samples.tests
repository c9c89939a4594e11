import time
import ./alphabet
import ./daily
import ./game { Game }
import ./grid { Grid }
import ./height { Height }
import ./puzzle { cast_spell }
import ./week { Weekday }
import ./word_list { word_of }

pub fn game_of(picture: Str, answer: Str, showing: Height) -> Game {
  heights = List.filled(answer.size, showing)
  Game(cast_spell(Grid(picture), word_of(answer), heights) else panic("it isn't a crossword"))
}

// WEB across and BOX down, with only their soles showing, but for the toes of the X.
pub fn web_and_box() -> Game { game_of("... ##. ##.", "WEBOX", 1) }

// That day's game in the week of Monday, March 1, 2027.
pub fn game_on(weekday: Weekday) -> Game {
  Game(daily.puzzle_for(time.Date { year: 2027, month: 3, day: 1 + Int(weekday) }))
}

// Enters a letter in each square, or nothing where there's a dot.
pub fn typed(take game: Game, text: Str) -> Game {
  var played = game
  for square in 0..text.size { played.enter(square, alphabet.Letter.of(text[square])) }
  played
}

// Strikes these lookalikes out of one square.
pub fn struck(take game: Game, square: Int, text: Str) -> Game {
  var played = game
  for letter in word_of(text) { expect played.strike(square, letter) }
  played
}
