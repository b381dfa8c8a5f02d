// What a voyage sets out on: a destination's tunnel, with locks or without.
import ./canal { Stop }
import ./destination { Destination }
import ./tunnel { Tunnel }

pub data Course { destination: Destination, has_locks: Bool = false }

// The name that a course has in saved results and bests. Without locks, it's the destination's own.
pub fn Course.id(self) -> Text {
  claim if not @has_locks { result == @destination.id() }

  if @has_locks { "locks/{@destination.id()}" } else { @destination.id() }
}

pub fn Course.title(self) -> Text {
  if @has_locks { "{@destination.title()} with locks" } else { @destination.title() }
}

pub fn Course.address(self) -> Href {
  id = @destination.id()
  if @has_locks { "?tunnel={id}&locks=on" } else { "?tunnel={id}" }
}

// Reads the two parts of an address.
pub fn Course.from_address(tunnel: Text?, locks: Text?) -> Course? {
  Course { destination: try Destination.from_id(try tunnel), has_locks: locks == "on" }
}

pub fn Course.tunnel(self) -> Tunnel {
  claim @has_locks or every column in result.columns { column.gate is none }

  tunnel = @destination.tunnel()
  if @has_locks { tunnel.with_locks() } else { tunnel }
}

// The canal is sailed twice, first without locks and then with them.
pub const along_the_canal: List<Course> = [false, true].flat_map(
  has_locks => Stop.all.map(stop => Course { destination: :canal(stop), has_locks })
)

// There's none off the canal, or at its very end.
pub fn Course.next(self) -> Course? { along_the_canal.get(1 + try along_the_canal.find(self)) }

// No two courses share a saved best, even if they only differ by their locks.
pub proof fn courses_are_distinct(one: Course, other: Course) {
  require one != other
  claim one.id() != other.id()
}
