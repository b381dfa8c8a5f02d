// The inside of the tunnel. Each block of roof and each boulder stays within its own column, so
// what the player sees is what the rules test.
import browser
import ../rules/tunnel { Tunnel }
import ./inks { RockInks }
import ./paint { Pen }
import ./world {
  Camera, column_width, deep_bed, high_roof, left_of, low_roof, scatter, shallow_bed, vault_top,
  waterline,
}

const course_height = 20.0

// Every other column is a little paler, which makes them easy to count.
pub fn draw_back_wall(pen: Pen, camera: Camera, tunnel: Tunnel, inks: RockInks) {
  paint.box(pen, inks.wall, 0.0, vault_top, left_of(tunnel.length()), deep_bed - vault_top)
  for at in camera.columns(tunnel.length()) {
    if at % 2 == 1 { continue }
    paint.box(pen, "#ffffff08", left_of(at), high_roof, column_width, waterline - high_roof)
  }
}

pub fn draw_water(pen: Pen, camera: Camera, inks: RockInks) {
  water = pen.create_linear_gradient(0, waterline, 0, deep_bed + 30.0)
  water.add_color_stop(0, inks.water)
  water.add_color_stop(1, "#07141f")
  pen.fill_style = water
  pen.fill_rect(camera.left, waterline, camera.width, camera.bottom() - waterline)
  paint.box(pen, inks.earth, camera.left, deep_bed, camera.width, camera.bottom() - deep_bed)
  for slot in camera.slots(14.0) {
    size = 2.0 + scatter(slot, 1) * 4.0
    paint.oval(pen, inks.earth, F64(slot) * 14.0, deep_bed, size * 1.8, size)
  }
}

// This goes over whatever floats, so that hulls and tails look wet.
pub fn draw_surface(pen: Pen, camera: Camera, seconds: F64) {
  pen.begin_path()
  for slot in camera.slots(12.0) {
    x = F64(slot) * 12.0
    pen.line_to(x, waterline + (x * 0.07 - seconds * 1.8).sin() * 1.1)
  }

  pen.stroke_style = "#a5e3f099"
  pen.line_width = 1.4
  pen.stroke()
  pen.line_to(camera.right(), deep_bed)
  pen.line_to(camera.left, deep_bed)
  pen.fill_style = "#1c7f9a2e"
  pen.fill()
}

pub fn draw_rock(pen: Pen, camera: Camera, tunnel: Tunnel, inks: RockInks) {
  for at in camera.columns(tunnel.length()) {
    column = tunnel.column(at)
    draw_roof(pen, at, world.roof_of(column), inks)
    if not column.has_deep_bed { draw_boulder(pen, at, inks) }
  }
}

// Lays courses of stone from the vault down to `bottom`.
fn draw_roof(pen: Pen, at: Int, bottom: F64, inks: RockInks) {
  x = left_of(at)
  var y = vault_top, course = 0
  paint.box(pen, inks.earth, x, y, column_width, bottom - y - 2.0)
  while y < bottom {
    stones = 1 + (at + course) % 2
    width = column_width / F64(stones)
    for stone in 0..stones {
      pen.global_alpha = 0.55 + F64(course) * 0.07 + scatter(at, course * 2 + stone) * 0.24
      paint.box(
        pen,
        inks.stone,
        x + F64(stone) * width + 0.8,
        y + 1.6,
        width - 1.6,
        course_height - 1.6,
        radius: 2.5,
      )
    }

    y += course_height
    course += 1
  }

  pen.global_alpha = 1
  if bottom == low_roof {
    paint.box(pen, inks.edge, x + 0.8, bottom - 3.5, column_width - 1.6, 3.5, radius: 1.7)
  }
}

fn draw_boulder(pen: Pen, at: Int, inks: RockInks) {
  (near, far) = (7.0 + scatter(at, 11) * 9.0, 25.0 + scatter(at, 12) * 10.0)
  shoulder = 7.0 + scatter(at, 13) * 9.0
  foot = deep_bed - shallow_bed + 2.0
  paint.moved(pen, left_of(at), shallow_bed, () => {
    paint.shape(
      pen,
      inks.stone,
      "M0 {foot} L1 {shoulder} {near} 0 {far} 1 41 {22.0 - shoulder} 42 {foot}",
    )
    paint.shape(
      pen,
      "#00000038",
      "M{far} 1 L41 {22.0 - shoulder} 42 {foot} {near} {foot} {far - 2.0} {shoulder + 12.0}",
    )
    paint.shape(pen, "#00000024", "M0 {foot} L0.5 {shoulder + 20.0} {far} 38 42 30 42 {foot}")
    paint.stroke(pen, inks.edge, 2.2, "M2.5 {shoulder} L{near} 1 {far} 2")
  })
}
