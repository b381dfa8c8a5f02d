// Chooses a tunnel's spare room and prizes. It only proposes them, and `Tunnel.carve` makes sure
// that the route fits, so nothing here can make a tunnel impassable.
import random { Rng }
import ./column { Column, Prize }
import ./letters { shape_of }
import ./phrase { Phrase }
import ./tunnel { Tunnel, has_room_for_a_gate }

// Prizes are at least this many columns apart, so that one word seldom has to catch two.
const prize_spacing = 5

// `spare_room` is the share of the roof and the bed that's dug out whether or not the route needs
// it.
pub fn dig(route: Phrase, spare_room: F64, edit rng: Rng) -> Tunnel {
  claim result.route == route
  claim every column in result.columns { column.gate is none }

  // Prizes can't crowd out every gate. One tall or deep letter after the fifth is enough.
  claim every at, letter in route.spelling() {
    if at >= 5 and shape_of(letter) != :small {
      any column in result.with_locks().columns { column.gate is not none }
    }
  }

  letters = route.letters()
  roof = open_stretches(letters.size, spare_room, edit rng)
  bed = open_stretches(letters.size, spare_room, edit rng)
  prizes = place_prizes(letters)
  dug = Tunnel.carve(route, List.filled_by(letters.size, at => Column {
    has_high_roof: roof[at],
    has_deep_bed: bed[at],
    prize: prizes[at],
  }))

  prove every at, letter in route.spelling() {
    if at >= 5 and shape_of(letter) != :small {
      any column in dug.with_locks().columns { column.gate is not none }
    }
  } by {
    has_room_for_a_gate(dug, at)
  }

  dug
}

// Opens a few columns at a time, which is easier to read than a scatter of single ones.
fn open_stretches(length: Size, share: F64, edit rng: Rng) -> List<Bool> {
  var is_open = List<Bool>()
  while is_open.size < length { is_open.grow_by(2 + rng.below(2), rng.float() < share) }
  is_open.truncate(length)
  is_open
}

fn place_prizes(letters: [u8]) -> List<Prize?> {
  claim result.size == letters.size
  claim every at in 1..result.size { result[at - 1] is none or result[at] is none }

  var prizes = List<Prize?>(), next_free = 2
  for at, letter in letters {
    // Deep letters are the rarer kind, so a lantern gives way to a coin that's just ahead.
    is_deep_soon = letters[at..min(at + 3, letters.size)].any(it => shape_of(it) == :deep)
    prize: Prize? = match shape_of(letter) {
      :tall if at >= next_free and not is_deep_soon => :lantern
      :deep if at >= next_free => :coin
      else => none
    }

    if prize is not none { next_free = at + prize_spacing }
    prizes.push(prize)
  }

  prizes
}
