// The game that's on the screen, and what the player can do to it.
import ./calendar
import ./rules/daily
import ./rules/game { Game }

live puzzle = daily.puzzle_for(calendar.date)

pub live game = Game(@puzzle)
