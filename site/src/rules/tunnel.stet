import ./column { Column, gate_for, open_water }
import ./letters { Shape, shape_of }
import ./phrase { Phrase }

// Columns are counted from 0 here, so this is the fifth.
const first_gate_column = 4
const gate_spacing = 7

// `route` has the words that the tunnel was carved around. They fill it from end to end, pass
// through without a collision, open every gate, and catch every prize.
pub type Tunnel { pub readonly columns: List<Column>, pub readonly route: Phrase }
  claim @columns.size == @route.spelling().size
  claim every at, letter in @route.spelling() {
    @columns[at].fits(shape_of(letter))
      and @columns[at].prize_for(shape_of(letter)) == @columns[at].prize
  }
  claim every at, letter in @route.spelling() { @columns[at].admits(shape_of(letter)) }

// Starts from any `rough` columns, cuts away the rock that's in the route's way, and drops the
// prizes that the route would miss.
pub fn Tunnel.carve(route: Phrase, rough: [Column]) -> Tunnel {
  require rough.size == route.letters().size
  claim result.route == route
  claim every column in result.columns { column.gate is none }
  claim every at, column in result.columns {
    column.prize is none or column.prize == rough[at].prize
  }

  // No other rock is cut, and no other prize is dropped.
  claim every at, letter in route.spelling() {
    column = result.columns[at]
    (shape_of(letter) == :tall or column.has_high_roof == rough[at].has_high_roof)
      and (shape_of(letter) == :deep or column.has_deep_bed == rough[at].has_deep_bed)
      and (rough[at].prize?.caught_by != shape_of(letter) or column.prize == rough[at].prize)
  }

  var columns = List<Column>()
  for at, letter in route.letters() {
    shape = shape_of(letter)
    columns.push(Column {
      has_high_roof: rough[at].has_high_roof or shape == :tall,
      has_deep_bed: rough[at].has_deep_bed or shape == :deep,
      prize: rough[at].prize_for(shape),
    })
  }

  Tunnel { columns, route }
}

// The same tunnel, with gates in it.
pub fn Tunnel.with_locks(self) -> Tunnel {
  claim result.route == @route
  claim every at, column in result.columns {
    column == Column { ..@columns[at], gate: column.gate }
  }

  claim every at, column in result.columns {
    (column.gate is not none) == @is_gate_due(result.columns, at)
  }

  var columns = List<Column>(), next_free = first_gate_column
  for at, letter in @route.letters() {
    invariant columns.size == at
    invariant every i, column in columns { column.admits(shape_of(@route.spelling()[i])) }

    // `next_free` is seven past the last gate, if there's been one.
    invariant every i, column in columns { column.gate is none or i + gate_spacing <= next_free }
    invariant next_free == first_gate_column
      or (gate_spacing <= next_free < at + gate_spacing
        and columns[next_free - gate_spacing].gate is not none)

    is_beside_prize = @column(at - 1).prize is not none or @column(at + 1).prize is not none
    gate = if at < next_free or is_beside_prize { none } else { gate_for(shape_of(letter)) }
    if gate is not none { next_free = at + gate_spacing }
    columns.push(Column { ..@columns[at], gate })
  }

  Tunnel { columns, route: @route }
}

// The same tunnel, with no gates in it.
pub fn Tunnel.without_locks(self) -> Tunnel {
  claim result.route == @route
  claim every at, column in result.columns { column == Column { ..@columns[at], gate: none } }

  Tunnel { columns: @columns.map(column => Column { ..column, gate: none }), route: @route }
}

// A gate is due in each suitable column from the fifth on, unless one of the six before it has one.
spec fn Tunnel.is_gate_due(self, built: [Column], at: Int) -> Bool {
  is_suitable = shape_of(@route.spelling()[at]) != :small
    and @columns.get(at - 1)?.prize is none
    and @columns.get(at + 1)?.prize is none

  at + 1 >= 5
    and is_suitable
    and every earlier in max(at - 6, 0)..at { built[earlier].gate is none }
}

// If no two prizes are side by side, either this letter's column suits a gate, or the prize's next
// to it does.
pub proof fn has_room_for_a_gate(tunnel: Tunnel, at: Int) {
  require every i in 1..tunnel.columns.size {
    tunnel.columns[i - 1].prize is none or tunnel.columns[i].prize is none
  }

  require 5 <= at < tunnel.columns.size and shape_of(tunnel.route.spelling()[at]) != :small
  claim any column in tunnel.with_locks().columns { column.gate is not none }
}

pub fn Tunnel.length(self) -> Size { @columns.size }

// There's open water beyond both ends, so the last word may stick out of the tunnel.
pub fn Tunnel.column(self, at: Int) -> Column {
  claim if 0 <= at < @columns.size {
    result == @columns[at]
  } else {
    result.prize is none and result.gate is none and every shape: Shape { result.fits(shape) }
  }

  @columns.get(at) else open_water
}
