// Draws one frame, from the back to the front.
import browser
import ../rules/destination { Destination }
import ../rules/voyage { Voyage }
import ./barges
import ./boat
import ./cave
import ./inks { inks_of }
import ./motion { Motion }
import ./paint { Pen }
import ./prizes
import ./world { Camera, column_at }

pub fn draw(
  pen: Pen,
  camera: Camera,
  destination: Destination,
  voyage: Voyage,
  motion: Motion,
  seconds: F64,
) {
  scale = camera.scale
  pen.set_transform(scale, 0, 0, scale, -camera.left * scale, -camera.top * scale)
  (tunnel, inks) = (voyage.tunnel, inks_of(destination.rock()))

  paint.box(pen, inks.earth, camera.left, camera.top, camera.width, camera.height)
  cave.draw_back_wall(pen, camera, tunnel, inks)
  cave.draw_water(pen, camera, inks)
  cave.draw_rock(pen, camera, tunnel, inks)
  prizes.draw(pen, camera, voyage, seconds)
  prizes.draw_ruler(pen, camera, voyage)
  barges.draw(pen, camera, voyage, motion.boat_x)
  boat.draw(pen, motion, voyage.wake().get(column_at(motion.boat_x)), seconds)
  cave.draw_surface(pen, camera, seconds)
  barges.draw_jam(pen, voyage)
}
