import ../rules/alphabet { spell }
import ../rules/height { Height, body_part }
import ../rules/lookalikes { families }
import ./glyph { Lettering }

// The whole alphabet, grouped by how it stands.
pub view Families(height: Height) {
  live groups = families(height)
  live loners = @groups.filter(it => it.size == 1).flat_map(it => it)

  <div class="families">
    <section>
      <h2 class="caption">"Alike up to the {body_part(height)}"</h2>
      <ul>
        for family in @groups if family.size > 1 key family[0] {
          <li><Lettering text={spell(family)} height={height}/></li>
        }
      </ul>
    </section>
    <section>
      <h2 class="caption">"One of a kind"</h2>
      <ul>
        for letter in @loners {
          <li><Lettering text={spell([letter])} height={height}/></li>
        }
      </ul>
    </section>
  </div>
}
