// What the page says about a voyage that's under way.
import test_tabs { css }
import ./player { advice, gauges, logbook, open_game, switch_locks, type_keys }

with test_tabs

test "the gauges and the logbook follow what's typed" {
  tab = open_game()
  expect gauges(tab) == "0/39 0/3 0/3 5/5 0" and logbook(tab).is_empty()
  type_keys(tab, "boat on a ")
  expect logbook(tab).is_empty()
  type_keys(tab, "<sail on a swap")
  expect gauges(tab) == "11/39 1/3 1/3 4/5 54"
  expect logbook(tab) == ["sail +10", "on +3", "a +1"]
}

test "long plain words are accepted" {
  set_time_limit(120s)
  tab = open_game()
  type_keys(tab, "consciousness ascender ")
  expect gauges(tab) == "21/39 0/3 0/3 5/5 127"
  tab.click("Start over")
  type_keys(tab, "unanimous ")
  expect gauges(tab) == "9/39 0/3 0/3 5/5 45"
}

test "each mistake is explained" {
  tab = open_game()
  type_keys(tab, "boat")
  expect advice(tab) == "Clonk! The b struck the roof. Press Backspace."
  type_keys(tab, "<sai ")
  expect advice(tab) == "“sai” isn’t in the word list."
  type_keys(tab, "l")
  expect advice(tab) == "Press Space to finish “sail”."
  type_keys(tab, " p")
  expect advice(tab) == "Crunch! The p scraped the rocks. Press Backspace."
  type_keys(tab, "<on on ")
  expect advice(tab) == "You’ve already used “on” on this voyage."
  expect logbook(tab) == ["sail +10", "on +3"]
}

test "a refusal lasts until the next move or voyage, and a switch of Locks isn't a move" {
  set_time_limit(120s)
  tab = open_game()
  type_keys(tab, "zx ")
  switch_locks(tab)
  expect advice(tab) == "“zx” isn’t in the word list."
  match each("escape", "?", "Start over") {
    "Start over" => tab.click("Start over")
    key => tab.press(key)
  }

  expect advice(tab).starts_with("Type a word to set off.")
}

test "a dead end is pointed out, then refused, and forgotten once it's backed out of" {
  tab = open_game()
  type_keys(tab, "zx")
  expect gauges(tab) == "2/39 0/3 0/3 5/5 0"
  expect advice(tab) == "No listed word starts with “zx”. Press Backspace."
  type_keys(tab, " ")
  expect advice(tab) == "“zx” isn’t in the word list."
  type_keys(tab, "<<<")
  expect gauges(tab) == "0/39 0/3 0/3 5/5 0"
  expect advice(tab) == "Type a word to set off. Make letter 4 tall for a lantern."
}

test "the page publishes each letter's shape, and dims those that the next column can't take" {
  tab = open_game()
  expect tab.texts(css(".legend .letters")) == ["b d f h k l t", "g j p q y"]
  expect tab.texts(css(".blocked")).join("") == "tdfhklb"
  type_keys(tab, "s")
  expect tab.count(css(".blocked")) == 0
  type_keys(tab, "ail")
  expect tab.texts(css(".blocked")).join("") == "qypgj"
}

test "the canvas describes the columns ahead" {
  tab = open_game()
  type_keys(tab, "a s")
  expect tab.name_of(css("canvas")).starts_with(
    "The tunnel ahead: 2 low and deep, 3 high and deep with a lantern, 4 high and shallow,"
  )
}

test "random clicks and keys never break the page" {
  set_time_limit(120s)
  open_game().run_random_steps(60)
}
