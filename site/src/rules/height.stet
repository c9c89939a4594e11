// How much of a letter shows, counted in notches from the ground.
pub type Height = Int where 1 <= it <= full_height

pub const waist = 8
pub const full_height = 10

// A letter is 18 units tall. The notches are close together around the feet, where the game is
// played, and far apart above them, so that one more notch never shows too little to notice.
const notches = [0, 1, 2, 3, 4, 5, 6, 7, 11, 14, 18]

const names = [
  "soles", "toes", "insteps", "heels", "ankles", "socks", "shins", "waist", "shoulders", "head",
]

// How far above the ground the spell begins, in a letter's units.
pub fn top_of(height: Height) -> Int { notches[height] }

// Where the notch below this one is.
pub fn bottom_of(height: Height) -> Int { notches[height - 1] }

// The highest part of a letter that shows, as in "up to the ankles".
pub fn body_part(height: Height) -> Str { names[height - 1] }
