// A small map of the whole tunnel, along the bottom of the canvas.
import browser
import ../rules/score { prize_caught }
import ../rules/voyage { Voyage }
import ./inks { RockInks, ink_of }
import ./paint { Pen }
import ./world { Camera, column_width }

const height = 28.0
const missed_ink = "#7b8090"

pub fn draw(pen: Pen, camera: Camera, voyage: Voyage, boat_x: F64, inks: RockInks) {
  length = F64(voyage.tunnel.length())
  step = min((camera.width - 44.0) / length, 11.0)
  width = step * length

  paint.moved(
    pen,
    camera.left + (camera.width - width) / 2.0,
    camera.bottom() - height - 10.0,
    () => {
      paint.box(pen, "#0d1017d9", -16.0, -4.0, width + 32.0, height + 8.0, radius: 6.0)
      paint.box(pen, inks.water, 0.0, 16.0, width, height - 16.0)
      draw_columns(pen, voyage, step, inks)
      paint.moved(pen, min(boat_x / column_width, length + 0.5) * step, 15.0, () => {
        paint.shape(pen, "#ff5a48", "M-6 -1 H7 L4 4 H-4")
        paint.box(pen, "#f4ecd9", -3.0, -5.0, 6.0, 4.0)
      })
    },
  )
}

fn draw_columns(pen: Pen, voyage: Voyage, step: F64, inks: RockInks) {
  wake = voyage.wake()
  for at, column in voyage.tunnel.columns {
    x = F64(at) * step
    paint.box(pen, inks.stone, x, 0.0, step - 0.5, if column.has_high_roof { 1.5 } else { 9.5 })
    if not column.has_deep_bed {
      paint.box(pen, inks.stone, x, 20.0, step - 0.5, height - 20.0)
    }

    prize = column.prize else continue
    is_missed = at < wake.size and prize_caught(voyage.tunnel, wake, at) is none
    ink = if is_missed { missed_ink } else { ink_of(prize.caught_by) }
    paint.disc(pen, ink, x + step / 2.0, if prize == :lantern { 6.0 } else { 24.0 }, 2.7)
  }
}
