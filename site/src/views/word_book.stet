import browser
import ../rules/alphabet { spell }
import ../rules/review { uses_struck_letter }
import ../rules/word_list { words }
import ../session
import ./popup { Popup }

live spelled = words.map(word => spell(word))

pub view WordBook(on.close) {
  var typed = ""
  var only_fitting = false

  live start = @typed.trim().upper_ascii()
  live candidates = session.game.puzzle.candidates(session.slot)
  live fitting = @candidates.map(word => spell(word))
  live struck = @candidates
    .filter(word => @only_fitting and uses_struck_letter(session.game, session.slot, word))
    .map(word => spell(word))
  live shown =
    (if @only_fitting { @fitting } else { @spelled }).filter(it => it.starts_with(@start))

  // A search changes what's above those words, so it goes back to them.
  task turn_to_current_length {
    restart on @start, @only_fitting

    await next_draw()
    heading = document.get_element_by_id("length-{session.slot.squares.size}")
    Window.scroll("pages", 0, heading?.offset_top else 0)
  }

  <Popup title="The word list" on.close={on.close()}>
    <input
      type="search"
      aria-label="Starts with"
      placeholder="Starts with…"
      autofocus
      value={edit @typed}
    />
    <label>
      <input type="checkbox" role="switch" checked={edit @only_fitting}/>
      "Only words with the feet of {session.slot.title()}"
    </label>
    <div id="pages" class="pages" role="region" aria-label="Words" tabindex="0">
      if @shown.is_empty() { <p>"None of these words starts with “{@start}”."</p> }
      for length in 3..=5 {
        group = @shown.filter(word => word.size == length)
        if group.is_empty() { continue }
        <h3 id="length-{length}" class="caption">
          "{group.size.with_noun("word", "words")} of {length} letters"
        </h3>
        <Words
          unstruck={group.filter(it => not @struck.has(it))}
          struck={group.filter(it => @struck.has(it))}
        />
      }
    </div>
  </Popup>
}

view Words(unstruck: [Text], struck: [Text]) {
  <p class="words">
    {unstruck.join(" ")}
    if not struck.is_empty() {
      <span class="sr-only">" Struck out:"</span>" "<s>{struck.join(" ")}</s>
    }
  </p>
}
