// Which letters can't be told apart by their feet.
import ./alphabet { Letter, feet, letters, strokes_of }
import ./height { Height }
import ./strokes { Stroke }

pub fn look_alike(a: Letter, b: Letter, height: Height) -> Bool {
  // Two letters are lookalikes exactly when their visible strokes are identical.
  claim result
    == every stroke: Stroke { feet(a, height).has(stroke) == feet(b, height).has(stroke) }

  a == b or (has_feet_of(a, b, height) and has_feet_of(b, a, height))
}

fn has_feet_of(letter: Letter, other: Letter, height: Height) -> Bool {
  strokes_of(other).all(stroke => stroke.shows_at > height or strokes_of(letter).has(stroke))
}

// All that this letter could be taken for, itself included, in alphabetical order.
pub fn lookalikes_of(letter: Letter, height: Height) -> List<Letter> {
  claim every other: Letter { result.has(other) == look_alike(letter, other, height) }
  claim result.size == letters.count(other => look_alike(letter, other, height))

  letters.filter(other => look_alike(letter, other, height))
}

// The alphabet in groups of lookalikes, with the largest group first.
pub fn families(height: Height) -> List<List<Letter>> {
  var found = List<List<Letter>>()
  for letter in letters {
    if not found.any(family => family.has(letter)) { found.push(lookalikes_of(letter, height)) }
  }

  found.sorted_by(family => -family.size)
}
