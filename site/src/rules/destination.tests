import ./helpers { diggers_keys, sail_through }
import ./score { Star, count_offered, stars_of }

test "each canal tunnel has some of each prize, and its inscription earns every star" {
  tunnel = Destination.canal(each(Stop.all)).tunnel()
  expect count_offered(tunnel, :lantern) >= 2 and count_offered(tunnel, :coin) >= 2
  voyage = sail_through(tunnel, diggers_keys(tunnel))
  expect voyage.log == tunnel.route and stars_of(voyage) == Star.all
}

test "any tunnel's own words earn every star" (destination: Destination) {
  tunnel = destination.tunnel()
  voyage = sail_through(tunnel, diggers_keys(tunnel))
  expect voyage.log == tunnel.route and stars_of(voyage) == Star.all
}

test "an id leads back to its destination" (destination: Destination) {
  expect Destination.from_id(destination.id()) == destination
}

test "other ids lead nowhere" {
  expect Destination.from_id(each("", "atlantis", "0", "100000", "2027-02-30")) is none
}

test "each day has a different tunnel" {
  today = Destination.from_id("2027-01-08")?.tunnel()
  expect today == Destination.from_id("2027-01-08")?.tunnel()
  expect today != Destination.from_id("2027-01-09")?.tunnel()
}

test "a very early day doesn't get the uncharted tunnel that has the same digits" {
  (day, number) = each(("0000-01-01", "101"), ("0001-01-01", "10101"), ("0009-12-31", "91231"))
  expect Destination.from_id(day)?.tunnel() != Destination.from_id(number)?.tunnel()
}
