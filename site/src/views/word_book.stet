import ../rules/alphabet { spell }
import ../rules/word_list { words }
import ../session
import ./popup { Popup }

live spelled = words.map(word => spell(word))

pub view WordBook(on.close) {
  var typed = ""
  var only_fitting = false

  live start = @typed.trim().upper_ascii()
  live fitting = session.game.puzzle.candidates(session.slot).map(word => spell(word))
  live shown =
    (if @only_fitting { @fitting } else { @spelled }).filter(it => it.starts_with(@start))

  <Popup title="The word list" on.close={on.close()}>
    <input
      type="search"
      aria-label="Starts with"
      placeholder="Starts with…"
      autofocus
      value={edit @typed}
    />
    <label>
      <input type="checkbox" role="switch" checked={edit @only_fitting}/>
      "Only words with the feet of {session.slot.title()}"
    </label>
    <div class="pages" role="region" aria-label="Words" tabindex="0">
      if @shown.is_empty() { <p>"None of these words starts with “{@start}”."</p> }
      for length in 3..=5 {
        group = @shown.filter(word => word.size == length)
        if group.is_empty() { continue }
        <h3 class="caption">"{group.size.with_noun("word", "words")} of {length} letters"</h3>
        <p class="words">{group.join(" ")}</p>
      }
    </div>
  </Popup>
}
