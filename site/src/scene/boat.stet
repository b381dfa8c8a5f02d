// The tug. Its origin is on the deck, below the mast.
import browser
import ../rules/letters { shape_of }
import ./inks { ink_of, whitewash }
import ./motion { Motion }
import ./paint { Pen }

// `letter` is the one in the boat's own column, which is shown on the side of the cabin.
pub fn draw(pen: Pen, motion: Motion, letter: u8?, seconds: F64) {
  paint.moved(pen, motion.boat_x, (seconds * 2.1).sin() * 0.9 + motion.sinking * 24.0, () => {
    pen.rotate((seconds * 1.6).sin() * 0.015 - motion.sinking * 0.4)
    draw_beam(pen, 1.0 - motion.sinking)
    draw_mast(pen, motion.mast, seconds)
    draw_keel(pen, motion.keel)
    draw_cabin(pen, letter)
    draw_hull(pen)
  })
}

fn draw_beam(pen: Pen, strength: F64) {
  beam = pen.create_linear_gradient(22, 0, 290, 0)
  beam.add_color_stop(0, "rgb(255 232 170 / {0.26 * strength})")
  beam.add_color_stop(1, "rgb(255 232 170 / 0)")
  pen.fill_style = beam
  pen.fill(Path2D("M22 -15 L290 -60 V11 H130 L22 -11"))
  paint.glow(pen, "255 214 140", 0.22 * strength, 0.0, -14.0, 110.0)
}

fn draw_mast(pen: Pen, raised: F64, seconds: F64) {
  top = -44.0 - raised * 40.0
  flutter = (seconds * 7.0).sin() * 1.5
  size = 6.0 + raised * 8.0
  paint.stroke(pen, "#e0bd85", 3.0, "M0 -30 V{top}")
  paint.polygon(pen, ink_of(:tall), [
    (1.0, top),
    (4.0 + size * 1.1, top + size / 2.0 + flutter),
    (1.0, top + size),
  ])
}

fn draw_keel(pen: Pen, lowered: F64) {
  bottom = 20.0 + lowered * 32.0
  paint.shape(pen, ink_of(:deep), "M-9 14 H11 L4 {bottom} H-7")
  paint.oval(pen, "#2fa899", -1.0, bottom, 10.0, 3.2)
}

fn draw_cabin(pen: Pen, letter: u8?) {
  paint.box(pen, "#3a3f4d", -14.0, -45.0, 7.0, 14.0)
  paint.box(pen, "#e7b54a", -14.5, -43.0, 8.0, 2.5)
  paint.box(pen, "#2c8a60", -17.0, -32.0, 34.0, 33.0, radius: 2.0)
  paint.box(pen, "#d8483a", -20.0, -35.5, 40.0, 5.0, radius: 2.5)
  paint.disc(pen, "#e7b54a", 0.0, -15.5, 13.0)
  paint.disc(pen, "#10261e", 0.0, -15.5, 11.4)
  if letter is some(shown) {
    paint.label(
      pen,
      ink_of(shape_of(shown)),
      "bold 18px Georgia, serif",
      "{Char(shown)}",
      0.0,
      -15.5,
    )
  } else {
    draw_skipper(pen)
  }
}

// A duck looks out of the porthole whenever there's no letter in it.
fn draw_skipper(pen: Pen) {
  paint.shape(pen, whitewash, "M-7 -6.5 L-6 -15 H3 L3 -4.5 Q-3 -3 -7 -6.5")
  paint.oval(pen, "#f59331", 5.0, -14.0, 4.6, 1.9)
  paint.disc(pen, whitewash, -1.5, -16.0, 5.4)
  paint.disc(pen, "#10261e", 0.8, -17.0, 1.0)
  paint.shape(pen, "#4a7fd0", "M-7 -19 Q-7 -25 0 -24 L3 -21 H6 V-19.5")
}

fn draw_hull(pen: Pen) {
  paint.stroke(pen, "#e7b54a", 1.6, "M22 -3 V-10")
  paint.disc(pen, "#fff3c9", 22.0, -13.0, 3.2)
  paint.shape(pen, "#d8483a", "M-23 -2 Q5 1 30 -6 Q28 14 15 20 H-14 Q-23 14 -23 -2")
  paint.shape(pen, "#1a1d26", "M-22 8 H26 Q22 17 15 20 H-14 Q-20 16 -22 8")
  paint.stroke(pen, whitewash, 2.2, "M-23 -2 Q5 1 30 -6")
}
