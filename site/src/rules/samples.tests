import ./alphabet
import ./game { Game }
import ./grid { Grid }
import ./puzzle { cast_spell }
import ./word_list { word_of }

// WEB across and BOX down, with only their soles showing, but for the toes of the X.
pub fn web_and_box() -> Game {
  Game(cast_spell(Grid("... ##. ##."), word_of("WEBOX"), 1) else panic("it isn't a crossword"))
}

// Enters a letter in each square, or nothing where there's a dot.
pub fn typed(take game: Game, text: Str) -> Game {
  var played = game
  for square in 0..text.size { played.enter(square, alphabet.Letter.of(text[square])) }
  played
}
