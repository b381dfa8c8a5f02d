// The canvas, and the loop that keeps it drawn.
import browser
import ../game
import ../rules/advice { describe_ahead }
import ../rules/events { events_between }
import ../scene/picture { Picture }
import ../sound

pub view Stage() {
  <canvas
    role="img"
    aria-label={describe_ahead(game.voyage)}
    on.mount={await animate(element)}
  ></canvas>
}

fn animate(canvas: HTMLCanvasElement) {
  pen = canvas.get_context("2d") else return
  var picture = Picture(), seen = game.voyage
  var last_frame: F64? = none
  loop {
    now = await Window.next_frame()
    events = events_between(seen, game.voyage)
    for event in events { sound.play(event.what) }
    if Window.matches_media("(prefers-reduced-motion: reduce)") {
      picture.settle(game.voyage)
    } else {
      picture.advance(game.voyage, events, (now - (last_frame else now)) / 1000.0)
    }

    fit_to_screen(canvas)
    picture.draw(pen, game.course.destination, game.voyage)
    seen = game.voyage
    last_frame = now
  }
}

// Gives the canvas one pixel for each of the screen's, up to twice its size in CSS.
fn fit_to_screen(canvas: HTMLCanvasElement) {
  ratio = min(window.device_pixel_ratio, 2.0)
  width = (F64(canvas.client_width) * ratio).to_int_clamped(1, 8192)
  height = (F64(canvas.client_height) * ratio).to_int_clamped(1, 8192)
  if canvas.width != width { canvas.width = width }
  if canvas.height != height { canvas.height = height }
}
