import ./samples { typed, web_and_box }

fn verdicts(text: Str) -> List<Verdict> {
  game = typed(web_and_box(), text)
  game.puzzle.grid.slots.map(slot => judge(game, slot))
}

test "a wrong word that fits its feet is only caught by its crossing" {
  expect verdicts("WED..") == [:plausible, :unfinished]
  expect verdicts("WEDOX") == [:plausible, :unlisted]
  expect verdicts("WEBOX") == [:plausible, :plausible]
}

test "a letter with the wrong feet spoils both its words, even a listed or unfinished one" {
  expect verdicts("WET..") == [:wrong_feet, :wrong_feet]
}
