import ./destination { Destination }
import ./helpers { carve_sketch, sail, sail_through }

fn advice_after(keys: Str) -> Text { advise(sail(keys), none).text }

test "the next prize is counted from the start of the word" {
  expect advice_after("") == "Type a word to set off. Make letter 2 tall for a lantern."
  expect advice_after("a low brid").ends_with("Make letter 5 deep for a coin.")
}

test "the words that fit are counted" {
  // They are bridge, bridged, bridges and bridging.
  expect advice_after("a low bridg") == "4 words fit. Daylight ahead!"
  expect advice_after("a low bridgi") == "1 word fits. Daylight ahead!"
}

test "a dead end is pointed out before the boat hits anything" {
  expect advice_after("zx") == "No listed word starts with “zx”. Press Backspace."

  // The only word that starts this way is "zucchini", whose h would strike the roof.
  expect advice_after("a zuc") == "No new word fits from here. Press Backspace."
}

// ../player.tests has a sketch of this tunnel.
fn duckling_with_locks(keys: Str) -> Voyage {
  sail_through(Destination.canal(:duckling).tunnel().with_locks(), keys)
}

fn advice_with_locks(keys: Str) -> Text { advise(duckling_with_locks(keys), none).text }

test "the next gate is named, after the next prize if that's nearer" {
  expect advice_with_locks("")
    == "Type a word to set off. Make letter 4 tall for a lantern, and letter 6 tall for the gate."
  expect advice_with_locks("a ")
    == "4,413 words fit. Make letter 3 tall for a lantern, and letter 5 tall for the gate."
  expect advice_with_locks("a little ")
    .ends_with(" fit. Make letter 4 deep for a coin, and letter 9 deep for the gate.")
  expect advice_with_locks("a litt").ends_with(" fit. Make letter 5 tall for the gate.")
}

test "a prize in the gate's own column isn't named" {
  expect advice_with_locks("a little grey duck ")
    == "2,101 words fit. Make letter 1 deep for the gate."
}

test "of two prizes before a gate, only the nearer is named" {
  voyage = Voyage(carve_sketch("at it nap", "#L#L###", "#######").with_locks())
  expect next_landmarks(voyage)
    == "Make letter 2 tall for a lantern, and letter 7 deep for the gate."
}

test "past the last gate, the advice is as it is without locks" {
  keys = "a little grey duck paddles under the low " + each("bri", "bridg")
  plain = sail_through(Destination.canal(:duckling).tunnel(), keys)
  expect advise(duckling_with_locks(keys), none) == advise(plain, none)
}

test "a bump says what the gate needs, and rock at a gate is a knock as ever" {
  expect advice_with_locks("annive") == "Bump! The gate needs a tall letter. Press Backspace."
  expect advice_with_locks("a little grey duck t")
    == "Bump! The gate needs a deep letter. Press Backspace."
  expect advice_with_locks("annivg") == "Crunch! The g scraped the rocks. Press Backspace."
}

test "a bump is gentler than a knock or a refusal" {
  expect advise(duckling_with_locks("annive"), none).tone == :gentle
  expect advise(duckling_with_locks("annivg"), none).tone == :trouble
  expect advise(sail("zx"), some(:word(:not_listed))).tone == :trouble
}

test "the description has each gate, and any prize in its column" {
  expect describe_ahead(duckling_with_locks("a "))
    .contains(", 5 high and shallow with a tall gate, 6 low and shallow, ")
  expect describe_ahead(duckling_with_locks("a little grey duck ")).starts_with(
    "The tunnel ahead: 1 high and deep with a deep gate and a coin, 2 high and shallow,"
  )
}
