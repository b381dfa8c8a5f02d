import ./helpers { sail }

fn happenings(before: Str, then: Str) -> List<Happening> {
  events_between(sail(before), sail("{before}{then}")).map(event => event.what)
}

test "several keys between two frames are all reported" {
  expect happenings("", "ah ")
    == [Happening.moved(:small), :moved(:tall), :caught(:lantern), :finished_word(3)]
}

test "knocks and endings are reported once" {
  expect happenings("g<g<g<g<", "g") == [Happening.knocked(:deep), :sank]
  expect happenings("a low bridge", " ") == [Happening.finished_word(21), :arrived]
  expect happenings(each("g", "a low bridge "), "x").is_empty()
}

test "backing up reports nothing" { expect happenings("ah so", "<<<<").is_empty() }

test "a bump is reported once, and not as a knock" {
  (before, then, expected) =
    each(("a low ", "e", 1), ("a low e", "<n", 1), ("a low e", "", 0), ("a low e", "nd ", 0))
  events = events_between(sail(before, has_locks: true), sail("{before}{then}", has_locks: true))
  expect events == List.filled(expected, VoyageEvent { what: :bumped, column: 4 })
}

test "switching Locks reports nothing" {
  (before, then) = each(("a low b", "+"), ("a low g", "+"), ("+a low e", "-"), ("+a low g", "-"))
  expect happenings(before, then).is_empty()
}
