// The words that the boat tows. Each is a barge, with one letter standing in each column.
import browser
import ../rules/letters { shape_of }
import ../rules/voyage { Voyage }
import ./glyphs { outline_of }
import ./inks { bump_ink, hurt_ink, ink_of }
import ./paint { Pen }
import ./world { Camera, column_width, left_of, middle_of }

const liveries = ["#a5382f", "#2d6a4c", "#2f5596"]
const bare_wood = "#7a6146"
const shortest_barge = 24.0
const letter_weight = 5.0

pub fn draw(pen: Pen, camera: Camera, voyage: Voyage, boat_x: F64) {
  stern = boat_x - column_width / 2.0
  var start = 0
  for i, word in voyage.log.words {
    (left, right) = (left_of(start), min(left_of(start + word.size), stern))
    livery = liveries[i % liveries.size]
    draw_cabin(pen, livery, left, right)
    draw_hull(pen, livery, left, right)
    start += word.size
  }

  wake = voyage.wake()
  draw_hull(pen, bare_wood, left_of(start), min(left_of(wake.size), stern))
  for at in camera.columns(wake.size) {
    // A letter grows to its full size as the boat moves off it.
    size = ((boat_x - middle_of(at)) / column_width).clamp(0.0, 1.0)
    if size > 0.05 {
      draw_letter(pen, ink_of(shape_of(wake[at])), wake[at], at, size)
    }
  }
}

// A finished word gets a cabin behind it, which sets it apart from its neighbors.
fn draw_cabin(pen: Pen, color: Str, left: F64, right: F64) {
  if right - left < shortest_barge { return }
  paint.box(pen, color, left + 2.5, -36.0, right - left - 5.0, 38.0, radius: 5.0)
  paint.box(pen, "#00000066", left + 4.0, -34.5, right - left - 8.0, 36.0, radius: 4.0)
}

fn draw_hull(pen: Pen, color: Str, left: F64, right: F64) {
  if right - left < shortest_barge { return }
  paint.stroke(pen, "#d9c7a0", 1.3, "M{right - 4.0} 3 q5 4 10 0")
  paint.shape(pen, color, "M{left + 3.0} 0 H{right - 3.0} q0 14 -9 19 H{left + 12.0} q-9 -5 -9 -19")
  paint.box(pen, "#ffffff55", left + 3.0, 0.0, right - left - 6.0, 2.2)
}

// Shows the letter that didn't fit, overlapping the rock that it hit or the gate that it bumped.
pub fn draw_stuck_letter(pen: Pen, voyage: Voyage) {
  letter = voyage.stuck_letter else return
  at = voyage.position()
  if voyage.bumped_gate() is not none {
    draw_letter(pen, bump_ink, letter, at, 1.0)
  } else {
    paint.glow(pen, "255 60 40", 0.6, middle_of(at), world.strike_y(shape_of(letter)), 52.0)
    draw_letter(pen, hurt_ink, letter, at, 1.0)
  }
}

fn draw_letter(pen: Pen, color: Str, letter: u8, at: Int, size: F64) {
  paint.moved(pen, middle_of(at), 0.0, () => {
    pen.scale(size, size)
    paint.stroke(pen, "#0d1017b0", letter_weight + 3.0, outline_of(letter))
    paint.stroke(pen, color, letter_weight, outline_of(letter))
  })
}
