import ./helpers { diggers_keys, gate_list, sail_through }
import ./score { Star, diggers_score, stars_of }

fn course(id: Str, has_locks: Bool) -> Course {
  Course { destination: Destination.from_id(id) else panic("that's a valid id"), has_locks }
}

test "locks add a gate, and the diggers still earn every star" (destination: Destination) {
  plain = Course { destination }.tunnel()
  locked = Course { destination, has_locks: true }.tunnel()
  expect gate_list(plain) == "" and gate_list(locked) != ""
  expect stars_of(sail_through(locked, diggers_keys(locked))) == Star.all
  expect diggers_score(locked) == diggers_score(plain)
}

test "only locks=on means locks, and only with a real tunnel" {
  expect Course.from_address("salt", "on") == course("salt", true)
  values: List<Text?> = [none, "", "yes", "ON", "off", "on "]
  for locks in values {
    expect Course.from_address("salt", locks) == course("salt", false)
  }

  expect Course.from_address(none, "on") is none
  expect Course.from_address(each("atlantis", "locks/salt"), "on") is none
}

test "the next tunnel keeps the setting, except that the canal's end leads to locks" {
  has_locks = each(false, true)
  expect course("duckling", has_locks).next() == course("miller", has_locks)
  expect course("narrows", has_locks).next() == course("dark", has_locks)
  expect course(each("7", "2027-01-08"), has_locks).next() is none
  expect course("dark", false).next() == course("duckling", true)
  expect course("dark", true).next() is none
}

test "the ids of saved bests stay as they were published" {
  id = each("duckling", "2027-01-08", "7")
  expect course(id, false).id() == id and course(id, true).id() == "locks/{id}"
}
