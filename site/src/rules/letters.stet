// The published height and depth of each letter. The rules know nothing else about how one looks.

pub type Letter = u8 where 'a' <= it <= 'z'

// Height is measured up from the deck, and depth down from the hull.
pub table Shape | height: Int | depth: Int {
  small         | 1           | 0
  tall          | 2           | 0
  deep          | 1           | 1
}

// The dots on i and j don't count toward their height.
pub table shape_of(letter: u8) -> Shape {
  'b' or 'd' or 'f' or 'h' or 'k' or 'l' or 't' => :tall
  'g' or 'j' or 'p' or 'q' or 'y' => :deep
  else                            => :small
}

// The page's chart of letters is drawn from this, so it can't disagree with the collisions.
pub fn Shape.letters(self) -> List<u8> {
  "abcdefghijklmnopqrstuvwxyz".bytes.filter(letter => shape_of(letter) == self)
}

// Reads the name of a key. A capital counts as its small letter, so Caps Lock does no harm.
pub fn letter_for_key(key: Str) -> Letter? {
  if key.size != 1 { return none }
  Letter.of(key.lower_ascii()[0])
}

// This is the chart in README.md.
pub proof fn letters_are_as_published(letter: Letter) {
  claim shape_of(letter).height == if "bdfhklt".has(letter) { 2 } else { 1 }
  claim shape_of(letter).depth == if "gjpqy".has(letter) { 1 } else { 0 }
}
