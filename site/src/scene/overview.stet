// A small map of the whole tunnel, along the bottom of the canvas.
import browser
import ../rules/score { prize_caught }
import ../rules/voyage { Voyage }
import ./inks { RockInks, ink_of, whitewash }
import ./paint { Pen }
import ./world { Camera, column_width }

const height = 28.0
const missed_ink = "#7b8090"

pub fn draw(pen: Pen, camera: Camera, voyage: Voyage, boat_x: F64, inks: RockInks) {
  length = F64(voyage.tunnel.length())
  step = min((camera.width - 44.0) / length, 11.0)
  width = step * length

  paint.moved(
    pen,
    camera.left + (camera.width - width) / 2.0,
    camera.bottom() - height - 10.0,
    () => {
      paint.box(pen, "#0d1017d9", -16.0, -4.0, width + 32.0, height + 8.0, radius: 6.0)
      paint.box(pen, inks.water, 0.0, 16.0, width, height - 16.0)
      draw_rock(pen, voyage, step, inks)
      draw_gates(pen, voyage, step)
      draw_prizes(pen, voyage, step)
      paint.moved(pen, min(boat_x / column_width, length + 0.5) * step, 15.0, () => {
        paint.shape(pen, "#ff5a48", "M-6 -1 H7 L4 4 H-4")
        paint.box(pen, whitewash, -3.0, -5.0, 6.0, 4.0)
      })
    },
  )
}

fn draw_rock(pen: Pen, voyage: Voyage, step: F64, inks: RockInks) {
  for at, column in voyage.tunnel.columns {
    x = F64(at) * step
    paint.box(pen, inks.stone, x, 0.0, step - 0.5, if column.has_high_roof { 1.5 } else { 9.5 })
    if not column.has_deep_bed {
      paint.box(pen, inks.stone, x, 20.0, step - 0.5, height - 20.0)
    }
  }
}

// A gate is two posts, which reach up or down. While it's shut, its leaves meet in an arrow that
// points the same way. It may be wider than its column, since no neighbor has a prize.
fn draw_gates(pen: Pen, voyage: Voyage, step: F64) {
  for at, column in voyage.tunnel.columns {
    gate = column.gate else continue
    (posts, leaves) = match gate {
      :tall => ("M-5.5 -2 V20 M5.5 -2 V20", "M-5.5 20 L0 10 5.5 20")
      :deep => ("M-5.5 10 V30 M5.5 10 V30", "M-5.5 10 L0 20 5.5 10")
    }

    paint.moved(pen, (F64(at) + 0.5) * step, 0.0, () => {
      if at >= voyage.position() { paint.shape(pen, whitewash, leaves) }
      paint.stroke(pen, ink_of(gate.opened_by), 1.6, posts)
    })
  }
}

fn draw_prizes(pen: Pen, voyage: Voyage, step: F64) {
  wake = voyage.wake()
  for at, column in voyage.tunnel.columns {
    x = F64(at) * step
    prize = column.prize else continue
    is_missed = at < wake.size and prize_caught(voyage.tunnel, wake, at) is none
    ink = if is_missed { missed_ink } else { ink_of(prize.caught_by) }
    paint.disc(pen, ink, x + step / 2.0, if prize == :lantern { 6.0 } else { 24.0 }, 2.7)
  }
}
