// Sailing a tunnel that has gates.
import test_tabs { css, wait }
import ./player {
  advice, caption, diggers_words, gauges, locks_address, open_game, type_keys, undimmed_keys,
}

with test_tabs

test "a bump costs no hull, but rock in a gate's column does" {
  tab = open_game(address: locks_address)
  type_keys(tab, "anniversaries ")
  expect gauges(tab) == "5/39 0/3 0/3 5/5 0"
  expect advice(tab) == "Bump! The gate needs a tall letter. Press Backspace."
  type_keys(tab, "<e".repeat(6))
  expect gauges(tab) == "5/39 0/3 0/3 5/5 0"
  type_keys(tab, "<g")
  expect gauges(tab) == "5/39 0/3 0/3 4/5 0"
  expect advice(tab) == "Crunch! The g scraped the rocks. Press Backspace."
}

test "the advice, the keys, a hint and the description all lead through a gate" {
  set_time_limit(120s)
  tab = open_game(address: locks_address)
  type_keys(tab, "a ")
  expect advice(tab)
    == "4,413 words fit. Make letter 3 tall for a lantern, and letter 5 tall for the gate."
  type_keys(tab, "little grey duck ")
  expect advice(tab) == "2,101 words fit. Make letter 1 deep for the gate."
  expect undimmed_keys(tab) == "gjpqy"
  expect tab.name_of(css("canvas")).contains(": 1 high and deep with a deep gate and a coin, ")
  type_keys(tab, "?t")
  hinted = tab.texts(css(".hint b"))
  expect hinted.size == 3 and hinted.all(word => "gjpqy".has(word[0]))
  expect advice(tab) == "Bump! The gate needs a deep letter. Press Backspace."
  tab.press("escape")
  type_keys(tab, "paddles under the low bridge ")
  expect tab.is_visible("Daylight! You scored 238.") and tab.count(css(".earned")) == 3
}

test "backing out of a gate shuts it again" {
  tab = open_game(address: locks_address)
  type_keys(tab, "normal ")
  expect gauges(tab) == "6/39 0/3 0/3 5/5 21"
  type_keys(tab, "<<")
  expect gauges(tab) == "5/39 0/3 0/3 5/5 0" and undimmed_keys(tab) == "bdfhklt"
  type_keys(tab, "n")
  expect advice(tab).starts_with("Bump!")
}

test "a gate in the last column has to be opened too" {
  set_time_limit(120s)
  tab = open_game(address: "/?tunnel=heron&locks=on")
  type_keys(tab, "one grey heron stands guard by the quiet lock all season ")
  expect gauges(tab) == "46/47 3/3 3/4 5/5 248"
  type_keys(tab, "s")
  expect advice(tab) == "Bump! The gate needs a deep letter. Press Backspace."
  type_keys(tab, "<go ")
  expect tab.is_visible("Daylight! You scored 274.") and tab.count(css(".earned")) == 3
}

test "a reload, Start over, Try again and Sail it again all keep the locks" {
  set_time_limit(240s)
  tab = open_game(address: locks_address)
  tab.reload()
  expect caption(tab) == "Duckling Cut with locks"
  expect tab.is_visible("Any words will do, if they clear the rock and the gates.")
  steps = [("so", "Start over"), ("b<b<b<b<b", "Try again"), (diggers_words, "Sail it again")]
  for (keys, button) in steps {
    type_keys(tab, keys)
    wait(1s)
    tab.click(button)
    expect tab.address() == locks_address and gauges(tab) == "0/39 0/3 0/3 5/5 0"
    expect advice(tab).ends_with("letter 6 tall for the gate.")
  }
}
