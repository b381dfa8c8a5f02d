// Draws one frame, from the back to the front.
import browser
import ../rules/destination { Destination }
import ../rules/voyage { Voyage }
import ./barges
import ./boat
import ./cave
import ./hill
import ./inks { inks_of }
import ./motion { Motion }
import ./overview
import ./paint { Pen }
import ./prizes
import ./sky
import ./world { Camera, column_at, left_of }

pub fn draw(
  pen: Pen,
  camera: Camera,
  destination: Destination,
  voyage: Voyage,
  motion: Motion,
  seconds: F64,
) {
  scale = camera.scale
  pen.set_transform(scale, 0, 0, scale, -camera.left * scale, -camera.top * scale)
  (tunnel, inks) = (voyage.tunnel, inks_of(destination.rock()))

  sky.draw(pen, camera, (motion.camera_x / left_of(tunnel.length())).clamp(0.0, 1.0), seconds)
  hill.draw_banks(pen, camera, tunnel.length(), destination.title(), seconds)
  cave.draw_back_wall(pen, camera, tunnel, inks)
  cave.draw_water(pen, camera, inks)
  hill.draw(pen, camera, tunnel.length(), inks)
  cave.draw_rock(pen, camera, tunnel, inks)
  prizes.draw(pen, camera, voyage, seconds)
  prizes.draw_ruler(pen, camera, voyage)
  barges.draw(pen, camera, voyage, motion.boat_x)
  boat.draw(pen, motion, voyage.wake().get(column_at(motion.boat_x)), seconds)
  cave.draw_surface(pen, camera, seconds)
  barges.draw_jam(pen, voyage)
  overview.draw(pen, camera, voyage, motion.boat_x, inks)
}
