import ./helpers { sail }

fn advice_after(keys: Str) -> Text { advise(sail(keys), none).text }

test "the next prize is counted from the start of the word" {
  expect advice_after("") == "Type a word to set off. Make letter 2 tall for a lantern."
  expect advice_after("a low brid").ends_with("Make letter 5 deep for a coin.")
}

test "the words that fit are counted" {
  // They are bridge, bridged, bridges and bridging.
  expect advice_after("a low bridg") == "4 words fit. Daylight ahead!"
  expect advice_after("a low bridgi") == "1 word fits. Daylight ahead!"
}

test "a dead end is pointed out before the boat hits anything" {
  expect advice_after("zx") == "No listed word starts with “zx”. Press Backspace."

  // The only word that starts this way is "zucchini", whose h would strike the roof.
  expect advice_after("a zuc") == "No new word fits from here. Press Backspace."
}
