import ./column { Column }
import ./phrase { Phrase }
import ./tunnel { Tunnel }
import ./voyage { Voyage }

// In a sketch, # is a low roof or a shallow bed, a dot is room, L is a lantern and C is a coin.
pub fn carve_sketch(route: Str, roof: Str, bed: Str) -> Tunnel {
  rough = List.filled_by(roof.size, at => Column {
    has_high_roof: roof[at] != '#',
    has_deep_bed: bed[at] != '#',
    prize: if roof[at] == 'L' { :lantern } else if bed[at] == 'C' { :coin } else { none },
  })

  Tunnel.carve(Phrase.read(route), rough)
}

pub fn roof_sketch(tunnel: Tunnel) -> Text {
  tunnel.columns.map(it => mark(it.has_high_roof, it.prize == :lantern, "L")).join("")
}

pub fn bed_sketch(tunnel: Tunnel) -> Text {
  tunnel.columns.map(it => mark(it.has_deep_bed, it.prize == :coin, "C")).join("")
}

fn mark(has_room: Bool, has_prize: Bool, prize: Str) -> Text {
  if has_prize { prize } else if has_room { "." } else { "#" }
}

// Counts columns from 1, as in "6 tall, 16 deep".
pub fn gate_list(tunnel: Tunnel) -> Text {
  var gates = List<Text>()
  for at, column in tunnel.columns {
    if column.gate is some(gate) { gates.push("{at + 1} {gate.name}") }
  }

  gates.join(", ")
}

// Sails a short tunnel by these keys. With locks, it has a tall gate at the b of "bridge".
pub fn sail(keys: Str, has_locks: Bool = false) -> Voyage {
  tunnel = carve_sketch("a low bridge", ".L#..##L##", "##.#####C#")
  sail_through(if has_locks { tunnel.with_locks() } else { tunnel }, keys)
}

pub fn sail_through(tunnel: Tunnel, keys: Str) -> Voyage {
  var voyage = Voyage(tunnel)
  for key in keys.bytes { press(edit voyage, key) }
  voyage
}

// The keys that type the words which the tunnel was carved around.
pub fn diggers_keys(tunnel: Tunnel) -> Text { tunnel.route.words.join(" ") + " " }

// Here < is Backspace, ! is Esc, and + and - switch Locks on and off. A word that's refused stays
// as a draft, and a switch that's refused does nothing.
pub fn press(edit voyage: Voyage, key: u8) {
  match key {
    ' ' => voyage.finish_word() catch _ {}
    '<' => voyage.back_up()
    '!' => voyage.drop_draft()
    '+' | '-' => voyage.set_locks(key == '+') catch _ {}
    else => voyage.type_letter(key)
  }
}
