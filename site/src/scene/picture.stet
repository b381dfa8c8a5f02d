// The moving picture of one voyage.
import browser
import ../rules/destination { Destination }
import ../rules/events { VoyageEvent }
import ../rules/voyage { Voyage }
import ./barges
import ./boat
import ./cave
import ./effects { Effects }
import ./gates
import ./hill
import ./inks { inks_of }
import ./motion { Motion }
import ./overview
import ./paint { Pen }
import ./prizes
import ./ruler
import ./sky
import ./world { Camera, column_at, left_of }

pub type Picture { motion: Motion = Motion {}, effects: Effects = Effects(), seconds: F64 = 0.0 }

pub fn Picture.new() -> Picture { Picture {} }

pub fn Picture.advance(edit self, voyage: Voyage, events: [VoyageEvent], seconds: F64) {
  @seconds += seconds
  @motion.follow(voyage, seconds)
  @effects.advance(seconds)
  for event in events { @effects.show(event) }
}

// Puts the boat where it would come to rest, for someone who has asked for less motion.
pub fn Picture.settle(edit self, voyage: Voyage) {
  @motion.follow(voyage, 60.0)
  @effects = Effects()
}

// Draws one frame, from the back to the front.
pub fn Picture.draw(self, pen: Pen, destination: Destination, voyage: Voyage) {
  camera = @aim_camera(pen)
  (tunnel, inks) = (voyage.tunnel, inks_of(destination.rock()))

  sky.draw(pen, camera, (@motion.camera_x / left_of(tunnel.length())).clamp(0.0, 1.0), @seconds)
  hill.draw_sign(pen, destination.title(), tunnel.length())
  hill.draw_reeds(pen, camera, tunnel.length(), @seconds)
  cave.draw_back_wall(pen, camera, tunnel, inks)
  cave.draw_water(pen, camera, inks)
  hill.draw(pen, camera, tunnel.length(), inks)
  cave.draw_rock(pen, camera, tunnel, inks)
  gates.draw(pen, camera, tunnel, @motion)

  prizes.draw(pen, camera, voyage, @seconds)
  ruler.draw(pen, camera, voyage)
  barges.draw(pen, camera, voyage, @motion.boat_x)
  boat.draw(pen, @motion, voyage.wake().get(column_at(@motion.boat_x)), @seconds)
  cave.draw_surface(pen, camera, @seconds)

  barges.draw_stuck_letter(pen, voyage)
  @effects.draw(pen)
  overview.draw(pen, camera, voyage, @motion.boat_x, inks)
}

// Sets the pen to draw in the world's units.
fn Picture.aim_camera(self, pen: Pen) -> Camera {
  x = @motion.camera_x + @effects.shake(@seconds)
  (width, height) = (F64(pen.canvas.width), F64(pen.canvas.height))
  density = height / F64(max(pen.canvas.client_height, 1))
  camera = Camera.aimed_at(x, @motion.camera_share, width / density, height / density)
  scale = camera.scale * density
  pen.set_transform(scale, 0, 0, scale, -camera.left * scale, -camera.top * scale)
  camera
}
