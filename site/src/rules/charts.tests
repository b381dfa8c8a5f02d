// Links and saved bests name a tunnel by its id alone, so a tunnel that has been published mustn't
// change. If one of these tests fails, undo the change, or give the new tunnel a new id.
import codec
import sha256 { sha256 }
import time { Date }
import ./canal { Stop }
import ./destination { Destination, uncharted_count }
import ./helpers { bed_sketch, roof_sketch }

const published: Str = embed "charts.txt"

fn chart(destination: Destination) -> Text {
  tunnel = destination.tunnel()
  heading = "{destination.id()}: {tunnel.route.words.join(" ")}"
  [heading, roof_sketch(tunnel), bed_sketch(tunnel)].join("\n")
}

fn days_of_four_years() -> List<Destination> {
  first = Date { year: 2027, month: 1, day: 1 }
  first.through(Date { year: 2030, month: 12, day: 31 }).map(date => Destination.daily(date))
}

fn all_uncharted() -> List<Destination> {
  List.filled_by(uncharted_count, i => Destination.uncharted(i + 1))
}

fn fingerprint(destinations: [Destination]) -> Text {
  codec.hex(sha256(destinations.map(chart).join("\n"))[..8])
}

test "each id in charts.txt still gives the tunnel that's drawn there" {
  for drawn in published.trim().split_text("\n\n") {
    (id, _) = drawn.cut(':')
    expect Destination.from_id(id).map(chart) == drawn
  }
}

test "every tunnel of the canal is in charts.txt, in order" {
  expect published.starts_with(Stop.all.map(stop => chart(:canal(stop))).join("\n\n"))
}

test "the tunnels off the canal are as they were published" {
  set_time_limit(120s)
  expect fingerprint(days_of_four_years()) == "64a5fee5adfc3e9d"
  expect fingerprint(all_uncharted()) == "faa27e3998f27002"
}

test "no two tunnels have the same words, or the same rock" {
  set_time_limit(120s)
  all = Stop.all.map(stop => Destination.canal(stop)) + days_of_four_years() + all_uncharted()
  var sentences = Set<Text>(), sketches = Set<Text>()
  for destination in all {
    tunnel = destination.tunnel()
    sentences.add(tunnel.route.words.join(" "))
    sketches.add(roof_sketch(tunnel) + bed_sketch(tunnel))
  }

  expect sentences.size == all.size and sketches.size == all.size
}
