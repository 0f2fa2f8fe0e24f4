// The tracks that clips lie on.

pub table Medium | letter: Str {
  picture        | "V"
  sound          | "A"
}

// A picture track lies over those with lower numbers.
pub data Track { medium: Medium, number: Int } where number >= 1

// Sorts picture before sound, and then by number.
pub fn Track.order(self) -> (Int, Int) { (Int(@medium), @number) }

pub fn Track.name(self) -> Text { "{@medium.letter}{@number}" }
