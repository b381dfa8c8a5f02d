import ./destination { Destination }
import ./helpers { carve_sketch, diggers_keys, press, sail, sail_through }
import ./phrase { WordFault }

test "each letter moves the boat one column, and a space moves it none" {
  voyage = sail("the da")
  expect voyage.position() == 5
  expect voyage.log.words == ["the"] and voyage.draft == "da"
}

test "a tall letter strikes a low roof, and a tail scrapes a shallow bed" {
  voyage = sail(each("cat", "g"))
  expect voyage.stage() == :stuck and voyage.knocks == 1
}

test "a stuck boat takes no more letters, spaces or knocks until it backs out" {
  voyage = sail("antlers ")
  expect voyage.draft == "an" and voyage.stuck_letter == 't' and voyage.knocks == 1
  expect sail("antlers <y ").log.words == ["any"]
}

test "a word that's refused stays to be corrected" {
  var unlisted = sail("zx"), repeated = sail("on on")
  expect unlisted.finish_word() fails WordFault.not_listed
  expect repeated.finish_word() fails WordFault.already_used
  expect repeated.draft == "on" and repeated.log.words == ["on"]
}

test "backing over a space reopens the word before it, which is then free again" {
  expect sail("on <").draft == "on"
  expect sail("on <<<so on ").log.words == ["so", "on"]
  expect sail("<<  ").position() == 0
}

test "dropping the draft also frees a stuck boat" {
  var voyage = sail("a any")
  voyage.drop_draft()
  expect voyage.stage() == :under_way and voyage.position() == 1 and voyage.knocks == 1
}

test "the boat arrives when a finished word reaches the end, or sticks out past it" {
  expect sail("a low bridge").stage() == :under_way
  expect sail("a low brine ").stage() == :under_way
  expect sail(each("a low bridge ", "a low brine apply ")).stage() == :arrived
}

test "the fifth knock sinks the boat" {
  expect sail("g<g<g<g<").stage() == :under_way
  expect sail("g<g<g<g<g").stage() == :sunk
}

test "nothing changes a voyage that's over" {
  keys = each("a low bridge ", "ag<g<g<g<g")
  var voyage = sail("{keys}<<so ")
  voyage.drop_draft()
  expect voyage == sail(keys)
}

test "at a gate, its own shape passes, rock is a knock, and any other letter is a bump" {
  (route, gate) = each(("a low bar", Gate.tall), ("a low par", Gate.deep))
  rock = each(".......", "#######")
  tunnel = carve_sketch(route, rock, rock).with_locks()
  for letter in "abcdefghijklmnopqrstuvwxyz".bytes {
    voyage = sail_through(tunnel, "a low {Char(letter)}")
    outcome = (voyage.position(), voyage.stage(), voyage.knocks, voyage.bumped_gate())
    if shape_of(letter) == gate.opened_by {
      expect outcome == (5, Stage.under_way, 0, none)
    } else if shape_of(letter) == :small or rock == "......." {
      expect outcome == (4, Stage.stuck, 0, some(gate))
    } else {
      expect outcome == (4, Stage.stuck, 1, none)
    }
  }
}

test "a bump can't sink a boat that has one knock left" {
  voyage = sail("g<g<g<g<a low " + "e<".repeat(6) + "e", has_locks: true)
  expect voyage.stage() == :stuck and voyage.knocks == 4
}

test "backing out of a gate shuts it again" {
  expect sail("a low b<e", has_locks: true).bumped_gate() == Gate.tall
}

test "a voyage that switches Locks is as if it had set out that way" {
  keys = each("", "g<a low", "a low b", "a low bridge", "a low bridges", "a low g")
  expect sail("{keys}+") == sail(keys, has_locks: true)
  expect sail("{keys}-", has_locks: true) == sail(keys)
  expect sail("{keys}+-+-") == sail(keys)
}

test "a bumped boat is freed when the gates go, and its letter isn't typed" {
  expect sail("a low e-", has_locks: true) == sail("a low ")
}

test "locks can't be switched on in or past a gate that wasn't opened" {
  keys = each("a low e", "a low end ", "a low ends g")
  var voyage = sail(keys)
  expect voyage.set_locks(true) fails MissedGate { gate: :tall, column: 4 }
  expect voyage == sail(keys)
}

test "switching Locks off and on again is no way around a gate" {
  expect sail("a low e-e+", has_locks: true) == sail("a low e")
  expect sail("a low e-e<+e", has_locks: true).bumped_gate() == Gate.tall
}

test "the gate that's reported is the first that was missed" {
  (keys, gate, column) =
    each(("a swam on a swan", Gate.tall, 4), ("a swab on a swan", Gate.deep, 11))
  var voyage = sail_through(carve_sketch("little fluffy", "############", "############"), keys)
  expect voyage.set_locks(true) fails MissedGate { gate, column }
}

test "the diggers can switch Locks before each key, in any tunnel" (destination: Destination) {
  tunnel = destination.tunnel()
  var voyage = Voyage(tunnel)
  for i, key in diggers_keys(tunnel).bytes {
    has_locks = i % 2 == 0
    voyage.set_locks(has_locks)
    expect voyage.tunnel == if has_locks { tunnel.with_locks() } else { tunnel }
    press(edit voyage, key)
  }

  expect voyage.stage() == :arrived and voyage.knocks == 0
}

// Whole words are among the moves, since random letters would seldom spell one.
table Move | keys: Str {
  a        | "a "
  on       | "on "
  low      | "low "
  the      | "the "
  bridge   | "bridge "
  success  | "success"
  tall     | "l"
  deep     | "g"
  knock    | "g<g<"
  space    | " "
  back     | "<"
  escape   | "!"
  lock     | "+"
  unlock   | "-"
}

// README.md's rules, played out on one line of text.
type Model {
  has_locks: Bool,
  line: Text = "",
  is_stuck: Bool = false,
  was_knock: Bool = false,
  knocks: Int = 0,
}

fn Model.letters(self) -> Text { @line.replace(" ", "") }

fn Model.finished(self) -> Text { @line.first_bytes((@line.find_last(' ') else -1) + 1) }

fn Model.stage(self) -> Stage {
  if @finished().replace(" ", "").size >= 10 { return :arrived }
  if @knocks == 5 { :sunk } else if @is_stuck { :stuck } else { :under_way }
}

fn Model.press(edit self, key: u8) {
  if @stage() is :arrived | :sunk { return }
  match key {
    '!' => self = Model { ..self, line: @finished(), is_stuck: false }
    '+' => if @letters().size <= 4 or "bdfhklt".has(@letters()[4]) { @has_locks = true }
    '-' => self = Model { ..self, has_locks: false, is_stuck: @is_stuck and @was_knock }
    '<' if @is_stuck => @is_stuck = false
    '<' => @line.truncate(max(@line.size - 1, 0))
    _ if @is_stuck => {}
    ' ' => {
      word = @line[@finished().size..]
      if dictionary.has(word) and not " {@line}".contains(" {word} ") { @line.add(" ") }
    }
    else => {
      at = @letters().size
      is_knock = ("bdfhklt".has(key) and "..#..##.##".bytes.get(at) == '#')
        or ("gjpqy".has(key) and "##.#####.#".bytes.get(at) == '#')
      @is_stuck = is_knock or (@has_locks and at == 4 and not "bdfhklt".has(key))
      @was_knock = is_knock
      if is_knock { @knocks += 1 }
      if not @is_stuck { @line.push(key) }
    }
  }
}

test "a voyage agrees with a line of text" (moves: List<Move>) {
  has_locks = each(false, true)
  var model = Model { has_locks }, voyage = sail("", has_locks: has_locks)
  for key in moves.map(move => move.keys).join("").bytes {
    model.press(key)
    press(edit voyage, key)
    expect (voyage.log.words + [voyage.draft]).join(" ") == model.line
    expect voyage.position() == model.letters().size
    expect voyage.stage() == model.stage() and voyage.knocks == model.knocks
  }
}
