// The canvas, and the loop that keeps it drawn.
import browser
import ../game
import ../scene/picture
import ../scene/world { Camera, middle_of }

pub view Stage() {
  <canvas role="img" aria-label="The tunnel" on.mount={await animate(element)}></canvas>
}

fn animate(canvas: HTMLCanvasElement) {
  pen = canvas.get_context("2d") else return
  loop {
    now = await Window.next_frame()
    (width, height) = fit_to_screen(canvas)
    camera = Camera.following(middle_of(game.voyage.position() - 1), width, height)
    picture.draw(pen, camera, game.destination, game.voyage, now / 1000.0)
  }
}

// Gives the canvas one pixel for each of the screen's, and returns its size.
fn fit_to_screen(canvas: HTMLCanvasElement) -> (F64, F64) {
  ratio = min(window.device_pixel_ratio, 2.0)
  width = (F64(canvas.client_width) * ratio).to_int_clamped(1, 8192)
  height = (F64(canvas.client_height) * ratio).to_int_clamped(1, 8192)
  if canvas.width != width { canvas.width = width }
  if canvas.height != height { canvas.height = height }
  (F64(width), F64(height))
}
