import ./column { Column, open_water }
import ./letters { Shape, shape_of }
import ./phrase { Phrase }

// `route` has the words that the tunnel was carved around. They fill it from end to end, pass
// through without a collision, and catch every prize.
pub type Tunnel { pub readonly columns: List<Column>, pub readonly route: Phrase }
  claim @columns.size == @route.spelling().size
  claim every at, letter in @route.spelling() {
    @columns[at].fits(shape_of(letter))
      and @columns[at].prize_for(shape_of(letter)) == @columns[at].prize
  }

// Starts from any `rough` columns, cuts away the rock that's in the route's way, and drops the
// prizes that the route would miss.
pub fn Tunnel.carve(route: Phrase, rough: [Column]) -> Tunnel {
  require rough.size == route.letters().size
  claim result.route == route

  // No other rock is cut, and no other prize is dropped.
  claim every at, letter in route.spelling() {
    column = result.columns[at]
    (shape_of(letter) == :tall or column.has_high_roof == rough[at].has_high_roof)
      and (shape_of(letter) == :deep or column.has_deep_bed == rough[at].has_deep_bed)
      and (rough[at].prize?.caught_by != shape_of(letter) or column.prize == rough[at].prize)
  }

  var columns = List<Column>()
  for at, letter in route.letters() {
    shape = shape_of(letter)
    columns.push(Column {
      has_high_roof: rough[at].has_high_roof or shape == :tall,
      has_deep_bed: rough[at].has_deep_bed or shape == :deep,
      prize: rough[at].prize_for(shape),
    })
  }

  Tunnel { columns, route }
}

pub fn Tunnel.length(self) -> Size { @columns.size }

// There's open water beyond both ends, so the last word may stick out of the tunnel.
pub fn Tunnel.column(self, at: Int) -> Column {
  claim if 0 <= at < @columns.size {
    result == @columns[at]
  } else {
    result.prize is none and every shape: Shape { result.fits(shape) }
  }

  @columns.get(at) else open_water
}
