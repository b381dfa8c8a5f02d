import ./letters { Letter }

// A key that the game answers to, on either keyboard. The screen's has no Enter or Esc.
pub type GameKey = letter(Letter) | space | enter | backspace | escape | hint
