// Links and saved bests name a tunnel by its id alone, so a tunnel that has been published mustn't
// change. If one of these tests fails, undo the change, or give the new tunnel a new id.
import codec
import sha256 { sha256 }
import time { Date }
import ./canal { Stop }
import ./destination { Destination, uncharted_count }
import ./helpers { bed_sketch, gate_list, roof_sketch }

const published: Str = embed "charts.txt"

fn chart(destination: Destination) -> Text {
  tunnel = destination.tunnel()
  heading = "{destination.id()}: {tunnel.route.words.join(" ")}"
  [heading, roof_sketch(tunnel), bed_sketch(tunnel)].join("\n")
}

fn days_of_four_years() -> List<Destination> {
  first = Date { year: 2027, month: 1, day: 1 }
  first.through(Date { year: 2030, month: 12, day: 31 }).map(date => Destination.daily(date))
}

fn all_uncharted() -> List<Destination> {
  List.filled_by(uncharted_count, i => Destination.uncharted(i + 1))
}

fn fingerprint(destinations: [Destination]) -> Text {
  codec.hex(sha256(destinations.map(chart).join("\n"))[..8])
}

test "each id in charts.txt still gives the tunnel that's drawn there" {
  for drawn in published.trim().split_text("\n\n") {
    (id, _) = drawn.cut(':')
    expect Destination.from_id(id).map(chart) == drawn
  }
}

test "every tunnel of the canal is in charts.txt, in order" {
  expect published.starts_with(Stop.all.map(stop => chart(:canal(stop))).join("\n\n"))
}

test "the tunnels off the canal are as they were published" {
  set_time_limit(120s)
  expect fingerprint(days_of_four_years()) == "64a5fee5adfc3e9d"
  expect fingerprint(all_uncharted()) == "faa27e3998f27002"
}

fn gates_of(destination: Destination) -> Text { gate_list(destination.tunnel().with_locks()) }

// The first may be in the fifth column, and each further one at least seven after the last. In
// Duckling Cut, the t in the fifth is beside a lantern, so the gate waits for the l in the sixth.
test "gates stand at the diggers' tall and deep letters, well apart and never beside a prize" {
  expect gates_of(:canal(:duckling)) == "6 tall, 16 deep, 25 tall, 34 tall"
  expect gates_of(:canal(:dark))
    == "5 deep, 12 deep, 20 tall, 30 tall, 40 deep, 47 tall, 56 deep, 64 tall"
  expect gates_of(:uncharted(1)) == "9 tall, 18 tall, 26 deep, 36 tall, 43 deep, 53 tall, 65 deep"
  expect gates_of(:canal(:heron)).ends_with(", 47 deep")
}

test "every tunnel has a gate, and its gates are as they were published" {
  set_time_limit(120s)
  all = Stop.all.map(stop => Destination.canal(stop)) + days_of_four_years() + all_uncharted()
  gates = all.map(gates_of)
  expect not gates.has("")
  expect codec.hex(sha256(gates.join("\n"))[..8]) == "37d4e47c62084ddf"
}

test "no two tunnels have the same words, or the same rock" {
  set_time_limit(120s)
  all = Stop.all.map(stop => Destination.canal(stop)) + days_of_four_years() + all_uncharted()
  var sentences = Set<Text>(), sketches = Set<Text>()
  for destination in all {
    tunnel = destination.tunnel()
    sentences.add(tunnel.route.words.join(" "))
    sketches.add(roof_sketch(tunnel) + bed_sketch(tunnel))
  }

  expect sentences.size == all.size and sketches.size == all.size
}
