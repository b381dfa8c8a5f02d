// The scene's measurements. Column 0 starts at x = 0, the deck is at y = 0, and y grows downward.
import ../rules/column { Column }
import ../rules/letters { Shape }

pub const column_width = 42.0
pub const waterline = 11.0

pub const low_roof = -52.0
pub const high_roof = -112.0
pub const vault_top = -132.0
pub const shallow_bed = 27.0
pub const deep_bed = 76.0

pub const lantern_y = -85.0
pub const coin_y = 56.0

// A camera always shows at least this much, whatever the canvas's shape.
const least_height = 350.0
const least_bottom = 126.0

// A short canvas gives up some sky to keep its columns this wide.
const readable_column_pixels = 26.0

pub fn roof_of(column: Column) -> F64 {
  if column.has_high_roof { high_roof } else { low_roof }
}

// Where a letter of this shape meets the rock, if it doesn't fit.
pub fn strike_y(shape: Shape) -> F64 {
  if shape == :tall { low_roof } else { shallow_bed }
}

pub fn column_at(x: F64) -> Int { (x / column_width).floor().to_int_clamped() }

pub fn left_of(at: Int) -> F64 { F64(at) * column_width }

pub fn middle_of(at: Int) -> F64 { left_of(at) + column_width / 2.0 }

// The part of the world that's in view. `scale` is the number of pixels to a unit.
pub data Camera { left: F64, top: F64, width: F64, height: F64, scale: F64 }

// Puts `x` this `share` of the way across a view of this many CSS pixels.
pub fn Camera.aimed_at(x: F64, share: F64, pixels_wide: F64, pixels_high: F64) -> Camera {
  // A phone shows fewer columns than a wide screen, so that its letters can still be read.
  columns = (pixels_wide / max(pixels_high / 11.0, readable_column_pixels)).clamp(13.0, 25.0)
  scale = min(pixels_wide / (columns * column_width), pixels_high / least_height)
  (width, height) = (pixels_wide / scale, pixels_high / scale)
  bottom = least_bottom + (height - least_height) * 0.2
  Camera { left: x - width * share, top: bottom - height, width, height, scale }
}

pub fn Camera.right(self) -> F64 { @left + @width }

pub fn Camera.bottom(self) -> F64 { @top + @height }

// Numbers the things in view, of a row that has one every `spacing` units. There's one more at each
// end, for anything that overhangs.
pub fn Camera.slots(self, spacing: F64) -> List<Int> {
  first = (@left / spacing).floor().to_int_clamped() - 1
  List.filled_by((@width / spacing).ceil().to_int_clamped() + 3, i => first + i)
}

// The columns of a tunnel of this length that are in view.
pub fn Camera.columns(self, length: Int) -> List<Int> {
  @slots(column_width).filter(at => 0 <= at < length)
}

// A number from 0 to 1 that looks random, but is the same in every frame.
pub fn scatter(slot: Int, salt: Int) -> F64 {
  ((F64(slot) * 12.9898 + F64(salt) * 78.233).sin() * 43758.5453).floor_mod(1.0)
}
