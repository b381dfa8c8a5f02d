// The countryside over the tunnel and at its ends. None of it can be hit.
import browser
import math { pi }
import ./inks { RockInks, whitewash }
import ./paint { Pen }
import ./world { Camera, left_of, scatter, vault_top, waterline }

const foliage = "#1c3a33"

pub fn draw(pen: Pen, camera: Camera, length: Int, inks: RockInks) {
  end = left_of(length)
  turf = camera.slots(14.0).map(slot => {
    x = (F64(slot) * 14.0).clamp(0.0, end)
    (x, ground_at(x, end))
  })

  base = [(turf[turf.size - 1].0, vault_top + 1.0), (turf[0].0, vault_top + 1.0)]

  for slot in camera.slots(56.0) {
    x = (F64(slot) + scatter(slot, 4) * 0.5) * 56.0
    if 60.0 < x < end - 60.0 {
      paint.moved(pen, x, ground_at(x, end) + 1.0, () => draw_landmark(pen, slot))
    }
  }

  paint.polygon(pen, "#35603f", turf + base)
  paint.polygon(pen, inks.earth, turf.map(((x, y)) => (x, y + 5.0)) + base)
  draw_pebbles(pen, camera, end)
  draw_portal(pen, -4.0, inks)
  draw_portal(pen, end - 42.0, inks)
}

fn ground_at(x: F64, end: F64) -> F64 {
  vault_top - 22.0 - (x / end * pi).sin() * 14.0 - (x * 0.009).sin() * 7.0 - (x * 0.027).sin() * 2.5
}

fn draw_pebbles(pen: Pen, camera: Camera, end: F64) {
  for slot in camera.slots(17.0) {
    (x, size) = (F64(slot) * 17.0, 1.0 + scatter(slot, 5) * 1.8)
    depth = scatter(slot, 6)
    paint.oval(pen, "#ffffff10", x, 84.0 + depth * (camera.bottom() - 84.0), size * 1.7, size)
    if 0.0 < x < end {
      y = vault_top - 3.0 + depth * (ground_at(x, end) + 12.0 - vault_top)
      paint.oval(pen, "#ffffff14", x, y, size * 1.7, size)
    }
  }
}

fn draw_portal(pen: Pen, x: F64, inks: RockInks) {
  paint.box(pen, inks.stone, x + 4.0, vault_top - 30.0, 38.0, 30.0)
  paint.box(pen, inks.edge, x, vault_top - 35.0, 46.0, 6.0, radius: 1.5)
  paint.box(pen, inks.edge, x + 1.0, vault_top - 3.0, 44.0, 4.0, radius: 1.5)
  paint.disc(pen, inks.earth, x + 23.0, vault_top - 16.0, 6.0)
}

fn draw_landmark(pen: Pen, slot: Int) {
  (kind, size) = (scatter(slot, 7), 0.7 + scatter(slot, 8) * 0.4)
  pen.scale(size, size)
  if kind < 0.3 {
    draw_oak(pen)
  } else if kind < 0.55 {
    paint.shape(pen, foliage, "M-2 2 V-6 H-13 L-5 -18 H-9 L0 -40 9 -18 H5 L13 -6 H2 V2")
  } else if kind < 0.75 {
    draw_sheep(pen)
  } else if kind < 0.85 {
    draw_cottage(pen)
  }
}

fn draw_oak(pen: Pen) {
  paint.box(pen, "#2b2020", -2.0, -16.0, 4.0, 18.0)
  for (x, y) in [(-9.0, -20.0), (9.0, -21.0), (0.0, -29.0)] { paint.disc(pen, foliage, x, y, 11.0) }
}

fn draw_sheep(pen: Pen) {
  paint.stroke(pen, "#1a1a22", 1.6, "M-4 -5 V1 M4 -5 V1")
  paint.oval(pen, "#d5d3dd", 0.0, -8.0, 8.0, 5.5)
  paint.oval(pen, "#1a1a22", 8.5, -6.5, 2.6, 3.2)
}

fn draw_cottage(pen: Pen) {
  paint.box(pen, "#7d7488", -16.0, -17.0, 32.0, 21.0)
  paint.shape(pen, "#35283a", "M-20 -16 L-12 -29 H6 V-35 H11 V-29 H12 L20 -16 Z M4 2 V-11 H11 V2")
  paint.glow(pen, "255 200 100", 0.5, -7.0, -8.0, 16.0)
  paint.box(pen, "#ffd36b", -10.0, -11.0, 7.0, 6.0)
}

// The sign stands at the entrance.
pub fn draw_sign(pen: Pen, title: Str, length: Int) {
  paint.stroke(pen, "#2b2020", 3.5, "M-168 -60 V{waterline} M-88 -60 V{waterline}")
  paint.box(pen, whitewash, -192.0, -84.0, 128.0, 38.0, radius: 5.0)
  paint.box(pen, "#1a1d26", -190.0, -82.0, 124.0, 34.0, radius: 3.5)
  paint.label(pen, whitewash, "bold 14px Georgia, serif", title, -128.0, -71.0, max_width: 116.0)
  paint.label(pen, "#ffc247", "9px sans-serif", "{length} LENGTHS", -128.0, -56.0)
}

// Reeds grow along the bank at both ends.
pub fn draw_reeds(pen: Pen, camera: Camera, length: Int, seconds: F64) {
  for slot in camera.slots(9.0) {
    x = F64(slot) * 9.0
    if -10.0 < x < left_of(length) + 10.0 or scatter(slot, 9) < 0.45 { continue }
    tip_x = x + (seconds * 1.2 + F64(slot)).sin() * 2.5
    tip_y = -6.0 - scatter(slot, 10) * 18.0
    paint.stroke(pen, foliage, 1.3, "M{x} {waterline} Q{x} 0 {tip_x} {tip_y}")
    paint.oval(pen, "#3a251c", tip_x, tip_y, 1.6, 4.2)
  }
}
