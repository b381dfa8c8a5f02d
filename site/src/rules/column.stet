// One column of a tunnel, which has room for exactly one letter.
import ./letters { Shape }

pub table Prize | caught_by: Shape | points: Int {
  lantern       | :tall            | 15
  coin          | :deep            | 25
}

pub table Gate | opened_by: Shape {
  tall         | :tall
  deep         | :deep
}

pub fn gate_for(shape: Shape) -> Gate? { Gate.all.first_where(gate => gate.opened_by == shape) }

pub data Column {
  has_high_roof: Bool = false,
  has_deep_bed: Bool = false,
  prize: Prize? = none,
  gate: Gate? = none,
}

pub const open_water = Column { has_high_roof: true, has_deep_bed: true }

fn Column.height(self) -> Int {
  if @has_high_roof { 2 } else { 1 }
}

fn Column.depth(self) -> Int {
  if @has_deep_bed { 1 } else { 0 }
}

// This is the only test for a collision. It's given a shape, so it can't tell which letter that is.
pub fn Column.fits(self, shape: Shape) -> Bool {
  claim result == match shape {
    :small => true
    :tall => @has_high_roof
    :deep => @has_deep_bed
  }

  shape.height <= @height() and shape.depth <= @depth()
}

// Whether a letter of this shape moves the boat into the column.
pub fn Column.admits(self, shape: Shape) -> Bool {
  claim result == match @gate {
    none => @fits(shape)
    some(:tall) => shape == :tall and @has_high_roof
    some(:deep) => shape == :deep and @has_deep_bed
  }

  @fits(shape) and (@gate is none or @gate?.opened_by == shape)
}

pub fn Column.prize_for(self, shape: Shape) -> Prize? {
  prize = try @prize
  if prize.caught_by == shape { prize } else { none }
}
