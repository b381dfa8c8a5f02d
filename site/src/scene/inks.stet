import ../rules/canal { Rock }
import ../rules/letters { Shape }

pub data RockInks { wall: Str, earth: Str, stone: Str, edge: Str, water: Str }

pub table inks_of(rock: Rock) -> RockInks {
  :brick => RockInks { wall: "#1d1418", earth: "#3b2422", stone: "#824634", edge: "#c98560", water: "#1b5a68" }
  :moss  => RockInks { wall: "#0f1a17", earth: "#223226", stone: "#486440", edge: "#96bd6b", water: "#14594f" }
  :slate => RockInks { wall: "#12141f", earth: "#272b3d", stone: "#515a78", edge: "#98a3c6", water: "#174c6e" }
  :salt  => RockInks { wall: "#1f1422", earth: "#44293f", stone: "#94607c", edge: "#efb9c8", water: "#2b4a7a" }
  :ice   => RockInks { wall: "#0d1726", earth: "#1f3854", stone: "#4d82a8", edge: "#c4e9fa", water: "#14487a" }
}

pub const hurt_ink = "#ff7a6b"
pub const bump_ink = "#a5d3f0"

// The cream of paint and feathers, on the boat, the gates and the sign. It only happens to be the
// small letters' color, and needn't change with it.
pub const whitewash = "#f4ecd9"

// Whatever stands for a shape of letter takes its color from here. style.css has the same three.
pub table ink_of(shape: Shape) -> Str {
  :small => "#f4ecd9"
  :tall  => "#ffc247"
  :deep  => "#5fe0cf"
}

// For the number over a column that asks for no shape.
pub const faint_small_ink = "{ink_of(:small)}88"
