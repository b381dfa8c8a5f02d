// The canvas, and the loop that keeps it drawn.
import browser
import ../game
import ../rules/advice { describe_ahead }
import ../scene/motion { Motion }
import ../scene/picture
import ../scene/world { Camera }

pub view Stage() {
  <canvas
    role="img"
    aria-label={describe_ahead(game.voyage)}
    on.mount={await animate(element)}
  ></canvas>
}

fn animate(canvas: HTMLCanvasElement) {
  pen = canvas.get_context("2d") else return
  var motion = Motion {}, last_frame = await Window.next_frame()
  loop {
    now = await Window.next_frame()
    motion.follow(game.voyage, (now - last_frame) / 1000.0)
    last_frame = now
    (width, height) = fit_to_screen(canvas)
    camera = Camera.aimed_at(motion.camera_x, motion.camera_share, width, height)
    picture.draw(pen, camera, game.destination, game.voyage, motion, now / 1000.0)
  }
}

// Gives the canvas one pixel for each of the screen's, and returns its size.
fn fit_to_screen(canvas: HTMLCanvasElement) -> (F64, F64) {
  ratio = min(window.device_pixel_ratio, 2.0)
  width = (F64(canvas.client_width) * ratio).to_int_clamped(1, 8192)
  height = (F64(canvas.client_height) * ratio).to_int_clamped(1, 8192)
  if canvas.width != width { canvas.width = width }
  if canvas.height != height { canvas.height = height }
  (F64(width), F64(height))
}
