// Lock gates. They're drawn behind the prizes and the numbers, and so can't hide one.
import browser
import ../rules/column { Gate }
import ../rules/tunnel { Tunnel }
import ./inks { ink_of, whitewash }
import ./motion { Motion }
import ./paint { Pen }
import ./world { Camera, column_width, deep_bed, high_roof, middle_of }

// A tall gate reaches the roof and has an arrow that points up, and a deep one reaches the bed and
// has one that points down. Each arrow lies between the column's number and its prize.
data Build { top: F64, bottom: F64, arrow_base: F64, arrow_tip: F64 }

table build_of(gate: Gate) -> Build {
  :tall => Build { top: high_roof, bottom: 24.0, arrow_base: -44.0, arrow_tip: -64.0 }
  :deep => Build { top: -46.0, bottom: deep_bed, arrow_base: 18.0, arrow_tip: 38.0 }
}

const leaf_width = column_width / 2.0
const beam_y = -40.0
const iron = "#15110f"

pub fn draw(pen: Pen, camera: Camera, tunnel: Tunnel, motion: Motion) {
  for at in camera.columns(tunnel.length()) {
    gate = tunnel.column(at).gate else continue
    for side in [-1.0, 1.0] {
      paint.moved(pen, middle_of(at) - side * leaf_width, 0.0, () => {
        pen.scale(side, 1)
        draw_half(pen, gate, motion.openness(tunnel, at))
      })
    }
  }
}

// The origin is at the hinge. The leaf swings edge on as it opens, and so does its balance beam.
fn draw_half(pen: Pen, gate: Gate, openness: F64) {
  build = build_of(gate)
  paint.moved(pen, 0.0, 0.0, () => {
    pen.scale(1.0 - 0.72 * openness, 1)
    draw_leaf(pen, build, ink_of(gate.opened_by))
    paint.box(pen, whitewash, -22.0, beam_y - 1.0, 28.0, 8.0, radius: 1.5)
    paint.box(pen, iron, -14.0, beam_y, 19.0, 6.0)
  })

  paint.box(pen, ink_of(gate.opened_by), 0.0, build.top, 2.5, build.bottom - build.top)
}

fn draw_leaf(pen: Pen, build: Build, ink: Str) {
  height = build.bottom - build.top
  paint.box(pen, iron, 0.0, build.top, leaf_width, height)
  for x in [2.5, 8.7, 14.9] { paint.box(pen, "#3f2b19", x, build.top, 5.4, height) }
  for y in [build.top, build.bottom - 4.0] { paint.box(pen, ink, 0.0, y, leaf_width - 0.5, 4.0) }
  paint.polygon(pen, whitewash, [
    (7.0, build.arrow_base),
    (leaf_width, build.arrow_tip),
    (leaf_width, build.arrow_base),
  ])
}
