// The scene has its own alphabet. No font could be relied on to reach above a low roof with every
// tall letter, and below a shallow bed with every deep one, while the rest stay clear of both.

const bowl = "M-12 -16 a12 13 0 1 0 24 0 a12 13 0 1 0 -24 0"
const arch = "M-11 -17 C-11 -33 11 -33 11 -18 V-3"

// Each is an SVG path to stroke, whose origin is on the deck in the middle of its column.
pub table outline_of(letter: u8) -> Text {
  'a'  => "{bowl} M12 -29 V-3"
  'b'  => "{bowl} M-12 -72 V-3"
  'c'  => "M10 -25 A12.5 13 0 1 0 10 -7"
  'd'  => "{bowl} M12 -72 V-3"
  'e'  => "M-12 -16 H12 A12 13 0 1 0 9 -7"
  'f'  => "M12 -71 C2 -75 -3 -69 -3 -59 V-3 M-11 -29 H9"
  'g'  => "{bowl} M12 -29 V31 C12 47 -8 47 -11 36"
  'h'  => "{arch} M-11 -72 V-3"
  'i'  => "M0 -29 V-3 M0 -39 v-0.5"
  'j'  => "M3 -29 V32 C3 42 -3 45 -10 42 M3 -39 v-0.5"
  'k'  => "M-9 -72 V-3 M10 -30 L-9 -13 M-2 -19 L11 -3"
  'l'  => "M-2 -72 V-11 Q-2 -3 6 -3"
  'm'  => "M-15 -29 V-3 M-15 -20 C-15 -32 0 -32 0 -20 V-3 M0 -20 C0 -32 15 -32 15 -20 V-3"
  'n'  => "{arch} M-11 -29 V-3"
  'o'  => bowl
  'p'  => "{bowl} M-12 -29 V43"
  'q'  => "{bowl} M12 -29 V43"
  'r'  => "M-7 -29 V-3 M-7 -15 C-7 -26 2 -31 10 -28"
  's'  => "M9 -26 C0 -33 -17 -25 -5 -18 L5 -14 C17 -7 0 1 -10 -6"
  't'  => "M-2 -66 V-11 Q-2 -1 10 -4 M-11 -29 H10"
  'u'  => "M-11 -29 V-14 C-11 1 11 1 11 -15 M11 -29 V-3"
  'v'  => "M-12 -29 L0 -3 12 -29"
  'w'  => "M-16 -29 L-8 -3 0 -25 8 -3 16 -29"
  'x'  => "M-11 -29 L11 -3 M11 -29 L-11 -3"
  'y'  => "M-11 -29 V-14 C-11 1 11 1 11 -15 M11 -29 V31 C11 47 -8 47 -11 36"
  'z'  => "M-10 -29 H10 L-10 -3 H11"
  else => ""
}
