// The voyage moves in whole columns, and this glides after it. The rules never read any of it.
import ../rules/letters { Shape, shape_of }
import ../rules/tunnel { Tunnel }
import ../rules/voyage { Voyage }
import ./world { column_at, middle_of }

// How far across the view the boat is kept. It looks ahead on the way, and back once it arrives.
pub const looking_ahead = 0.32
const looking_back = 0.72

pub data Motion {
  boat_x: F64 = middle_of(-1),
  camera_x: F64 = middle_of(-1),
  camera_share: F64 = looking_ahead,
  // Whether the tunnel had gates in the last frame, by which a switch of Locks is noticed.
  had_gates: Bool = false,
  // How many gates are open, with a fraction for one that's swinging.
  open_gates: F64 = 0.0,
  // Each of these goes from 0 to 1.
  mast: F64 = 0.0,
  keel: F64 = 0.0,
  sinking: F64 = 0.0,
}

pub fn Motion.follow(edit self, voyage: Voyage, seconds: F64) {
  has_arrived = voyage.stage() == :arrived
  at = if has_arrived { voyage.position() } else { voyage.position() - 1 }
  shape = voyage.wake().get(at).map(shape_of) else Shape.small

  ease(edit @boat_x, middle_of(at), 18.0 * seconds)
  ease(edit @camera_x, middle_of(at), 6.0 * seconds)
  ease(edit @camera_share, if has_arrived { looking_back } else { looking_ahead }, 2.0 * seconds)
  ease(edit @mast, one_if(shape == :tall), 20.0 * seconds)
  ease(edit @keel, one_if(shape == :deep), 20.0 * seconds)
  ease(edit @sinking, one_if(voyage.stage() == :sunk), 1.5 * seconds)

  // When Locks is switched on, the gates that the boat has reached appear open, and don't swing.
  gates_reached = gates_before(voyage.tunnel, voyage.position())
  has_gates = voyage.tunnel.columns.any(column => column.gate is not none)
  if has_gates != @had_gates { @open_gates = gates_reached }
  @had_gates = has_gates
  ease(edit @open_gates, gates_reached, 7.0 * seconds)

  // The boat lags behind a fast typist, and mustn't be seen to pass through rock meanwhile.
  passing = voyage.tunnel.column(column_at(@boat_x))
  if not passing.has_high_roof { @mast = 0.0 }
  if not passing.has_deep_bed { @keel = 0.0 }
}

// How far the gate in this column has swung, from 0 for shut to 1 for open.
pub fn Motion.openness(self, tunnel: Tunnel, at: Int) -> F64 {
  (@open_gates - gates_before(tunnel, at)).clamp(0.0, 1.0)
}

fn gates_before(tunnel: Tunnel, at: Int) -> F64 {
  F64(tunnel.columns[..min(at, tunnel.length())].count(column => column.gate is not none))
}

fn ease(edit value: F64, target: F64, amount: F64) {
  value = target + (value - target) * (-amount).exp()
}

fn one_if(condition: Bool) -> F64 {
  if condition { 1.0 } else { 0.0 }
}
