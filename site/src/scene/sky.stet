// A voyage takes all night. It sets off at dusk, and comes out at dawn.
import browser
import math { pi }
import ./paint { Pen }
import ./world { Camera, scatter, waterline }

// `progress` is 0 at the entrance and 1 at the exit.
pub fn draw(pen: Pen, camera: Camera, progress: F64, seconds: F64) {
  air = pen.create_linear_gradient(0, -250, 0, waterline)
  air.add_color_stop(0, blend(0x23275c, 0x070b20, 0x4f8fce, progress))
  air.add_color_stop(0.5, blend(0x9a4f7a, 0x1b2552, 0xf3b9a4, progress))
  air.add_color_stop(0.85, blend(0xf7a35c, 0x2c3566, 0xffe9b0, progress))
  pen.fill_style = air
  pen.fill_rect(camera.left, camera.top, camera.width, camera.height)

  darkness = (progress * pi).sin()
  draw_stars(pen, camera, max(darkness, 0.5 - progress), seconds)
  draw_moon(pen, camera.left + camera.width * (0.1 + progress * 0.75), -176.0 - darkness * 26.0)
  draw_ridge(pen, camera, blend(0x6b3f6b, 0x151c3d, 0x9db4b4, progress), -58.0, 0.15)
  draw_ridge(pen, camera, blend(0x3a3052, 0x101630, 0x5f9378, progress), -26.0, 0.4)
}

// Mixes colors that are written as 0xRRGGBB.
fn blend(dusk: Int, night: Int, dawn: Int, progress: F64) -> Text {
  (end, share) = if progress < 0.5 {
    (dusk, 1.0 - progress * 3.0)
  } else {
    (dawn, progress * 3.0 - 2.0)
  }

  parts = [16, 8, 0].map(shift => {
    (from, to) = (F64((night >> shift) & 255), F64((end >> shift) & 255))
    (from + (to - from) * max(share, 0.0)).to_fixed(0)
  })

  "rgb({parts.join(" ")})"
}

fn draw_stars(pen: Pen, camera: Camera, brightness: F64, seconds: F64) {
  for star in 0..70 {
    pen.global_alpha = brightness * (0.65 + (seconds * 1.5 + F64(star)).sin() * 0.35)
    x = camera.left + scatter(star, 1) * camera.width
    y = -140.0 + scatter(star, 2) * (camera.top + 140.0)
    paint.disc(pen, "#ffffff", x, y, 0.4 + scatter(star, 3) * 0.7)
  }

  pen.global_alpha = 1
}

fn draw_moon(pen: Pen, x: F64, y: F64) {
  paint.glow(pen, "255 245 215", 0.3, x, y, 55.0)
  paint.shape(pen, "#fff6da", "M{x + 2.0} {y - 13.0} a13 13 0 1 0 9 20 a12 12 0 0 1 -9 -20")
}

// A line of far hills, which slides past at `speed` times the speed of the tunnel.
fn draw_ridge(pen: Pen, camera: Camera, color: Str, height: F64, speed: F64) {
  crest = List.filled_by(61, step => {
    across = camera.width * F64(step) / 60.0
    along = across + camera.left * speed + height * 9.0
    (camera.left + across, height + (along * 0.013).sin() * 13.0 + (along * 0.031).sin() * 5.0)
  })

  paint.polygon(pen, color, crest + [(camera.right(), waterline), (camera.left, waterline)])
}
