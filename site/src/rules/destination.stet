// Names a tunnel. The same destination always gives the same tunnel, so one can be shared by a
// link.
import random
import time { Date }
import ./canal { Rock, Stop, inscription }
import ./phrase { Phrase }
import ./survey
import ./tall_tales
import ./tunnel { Tunnel }

pub const uncharted_count = 99_999

// A tunnel off the canal is about as tight as one halfway along it.
const usual_spare_room = 0.35

pub type ChartNumber = Int where 1 <= it <= uncharted_count
pub type Destination = canal(Stop) | daily(Date) | uncharted(ChartNumber)

// The name that a destination has in the page's address, and in the ids of its courses.
pub fn Destination.id(self) -> Text {
  match self {
    :canal(stop) => stop.name
    :daily(date) => "{date}"
    :uncharted(number) => "{number}"
  }
}

pub fn Destination.from_id(id: Str) -> Destination? {
  if Stop.from_name(id) is some(stop) { return :canal(stop) }
  if Date.parse(id) is some(date) { return :daily(date) }
  :uncharted(try ChartNumber.of(try id.to_int()))
}

pub fn Destination.title(self) -> Text {
  match self {
    :canal(stop) => stop.title
    :daily(date) => "Daily tunnel {date}"
    :uncharted(number) => "Uncharted no. {number}"
  }
}

pub fn Destination.rock(self) -> Rock {
  if self is :canal(stop) { stop.rock } else { Rock.all[@seed().floor_mod(Rock.all.size)] }
}

// Digging may only draw by `below`, `float` and the other calls that `stet doc random` promises to
// keep the same between releases.
pub fn Destination.tunnel(self) -> Tunnel {
  var rng = random.new(@seed())
  (words, spare_room) = match self {
    :canal(stop) => ("{inscription(stop)}", stop.spare_room)
    :daily(_) | :uncharted(_) => (tall_tales.tell(edit rng), usual_spare_room)
  }

  route = Phrase.read(words) catch _ { panic("a tunnel's words must be listed and different") }
  survey.dig(route, spare_room, edit rng)
}

fn Destination.seed(self) -> Int {
  match self {
    :canal(stop) => -stop.number()
    :daily(date) => {
      // A link can name any date, and the digits of one before the year 10 make a chart's number.
      year = if date.year < 10 { date.year + 10_000 } else { date.year }
      year * 10_000 + date.month * 100 + date.day
    }
    :uncharted(number) => number
  }
}

// What the list of tunnels has after the named ones.
pub fn off_the_canal(open: Destination, today: Date?) -> List<Destination> {
  // The list always has the open tunnel, once.
  claim result.count(it => it == open) == if open is :canal(_) { 0 } else { 1 }
  claim if today is some(date) { result.count(it => it == :daily(date)) == 1 }
  claim every other in result { other == open or (other is :daily(date) and date == today) }

  var listed = List<Destination>()
  if today is some(date) { listed.push(:daily(date)) }
  if open is not :canal(_) and not listed.has(open) { listed.push(open) }
  listed
}

// A link opens the destination that it was made for.
pub proof fn id_leads_back(destination: Destination) {
  claim Destination.from_id(destination.id()) == destination
}

// No two destinations share a saved best, or the seed that they're dug from.
pub proof fn destinations_are_distinct(one: Destination, other: Destination) {
  require one != other
  claim one.id() != other.id()
  claim one.seed() != other.seed()
}
