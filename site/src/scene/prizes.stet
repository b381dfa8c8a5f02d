// Lanterns and coins.
import browser
import ../rules/score { prize_caught }
import ../rules/voyage { Voyage }
import ./paint { Pen }
import ./world { Camera, coin_y, high_roof, lantern_y, middle_of }

pub fn draw(pen: Pen, camera: Camera, voyage: Voyage, seconds: F64) {
  wake = voyage.wake()
  for at in camera.columns(voyage.tunnel.length()) {
    prize = voyage.tunnel.column(at).prize else continue
    is_caught = prize_caught(voyage.tunnel, wake, at) is not none
    match prize {
      :lantern => draw_lantern(pen, middle_of(at), is_caught, seconds + F64(at))
      :coin => if not is_caught { draw_coin(pen, middle_of(at), seconds + F64(at)) }
    }
  }
}

// A lantern smoulders until a mast touches it, and then stays ablaze.
fn draw_lantern(pen: Pen, x: F64, is_lit: Bool, seconds: F64) {
  reach = if is_lit { 125.0 } else { 44.0 }
  paint.glow(pen, "255 185 70", 0.55 + (seconds * 5.0).sin() * 0.04, x, lantern_y, reach)
  paint.moved(pen, x, high_roof, () => {
    pen.rotate((seconds * 1.4).sin() * 0.06)
    paint.stroke(pen, "#c9a56a", 1.4, "M0 0 V12")
    paint.shape(pen, if is_lit { "#fff0b0" } else { "#c9781f" }, "M-9 17 H9 L7 37 H-7")
    paint.shape(pen, if is_lit { "#ffffff" } else { "#ffd36b" }, "M0 22 Q7 33 0 34 Q-7 33 0 22")
    paint.stroke(pen, "#33200f", 1.8, "M-9 17 L-7 37 H7 L9 17")
    paint.shape(pen, "#8a5f26", "M-12 18 L-3 10 H3 L12 18 Z M-9 36 H9 V39.5 H-9")
  })
}

fn draw_coin(pen: Pen, x: F64, seconds: F64) {
  paint.glow(pen, "120 255 225", 0.6, x, coin_y, 30.0)
  paint.moved(pen, x, coin_y, () => {
    pen.scale(0.8 + (seconds * 2.0).sin() * 0.2, 1)
    paint.disc(pen, "#c98f1b", 0.0, 0.0, 12.0)
    paint.disc(pen, "#ffe066", 0.0, 0.0, 9.8)
    paint.stroke(pen, "#b57d12", 1.6, "M0 -6 V6 M-3 -3 H3 M-5.5 1.5 Q0 10 5.5 1.5")
  })
}
