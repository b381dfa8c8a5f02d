import ./helpers { sail }
import ./phrase { Refusal }

test "each letter moves the boat one column, and a space moves it none" {
  voyage = sail("the da")
  expect voyage.position() == 5
  expect voyage.log.words == ["the"] and voyage.draft == "da"
}

test "a tall letter strikes a low roof, and a tail scrapes a shallow bed" {
  voyage = sail(each("cat", "g"))
  expect voyage.stage() == :jammed and voyage.knocks == 1
}

test "a jammed boat takes no more letters, spaces or knocks until it backs out" {
  voyage = sail("antlers ")
  expect voyage.draft == "an" and voyage.jammed == 't' and voyage.knocks == 1
  expect sail("antlers <y ").log.words == ["any"]
}

test "a word that's refused stays to be corrected" {
  var unlisted = sail("zx"), repeated = sail("on on")
  expect unlisted.finish_word() fails Refusal.not_listed
  expect repeated.finish_word() fails Refusal.already_used
  expect repeated.draft == "on" and repeated.log.words == ["on"]
}

test "backing over a space reopens the word before it, which is then free again" {
  expect sail("on <").draft == "on"
  expect sail("on <<<so on ").log.words == ["so", "on"]
  expect sail("<<  ").position() == 0
}

test "dropping the draft also frees a jam" {
  var voyage = sail("a any")
  voyage.drop_draft()
  expect voyage.stage() == :under_way and voyage.position() == 1 and voyage.knocks == 1
}

test "the boat arrives when a finished word reaches the end, or sticks out past it" {
  expect sail("a low bridge").stage() == :under_way
  expect sail("a low brine ").stage() == :under_way
  expect sail(each("a low bridge ", "a low brine apply ")).stage() == :arrived
}

test "the fifth knock sinks the boat" {
  expect sail("g<g<g<g<").stage() == :under_way
  expect sail("g<g<g<g<g").stage() == :sunk
}

test "nothing changes a voyage that's over" {
  keys = each("a low bridge ", "ag<g<g<g<g")
  var voyage = sail("{keys}<<so ")
  voyage.drop_draft()
  expect voyage == sail(keys)
}
