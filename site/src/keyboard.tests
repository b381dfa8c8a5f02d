// What each key does. thumbs.tests has touch, and focus.tests has which keys reach the voyage.
import test_tabs
import ./player { advice, gauges, logbook, open_game, type_keys }

with test_tabs

test "Enter finishes a word, Escape drops one, and capitals count" {
  tab = open_game()
  type_keys(tab, "SO")
  tab.press("enter")
  type_keys(tab, "all")
  expect gauges(tab) == "5/39 1/3 0/3 5/5 18"
  tab.press("escape")
  expect gauges(tab) == "2/39 0/3 0/3 5/5 3"
}

test "Backspace with Ctrl, Alt or Meta drops the word being typed, and never a finished one" {
  chord = each("ctrl", "alt", "meta") + "+backspace"
  tab = open_game()
  type_keys(tab, "so me")
  for _ in 0..2 {
    tab.press(chord)
    expect gauges(tab) == "2/39 0/3 0/3 5/5 3" and logbook(tab) == ["so +3"]
  }
}

test "Esc frees a knocked boat, but doesn't mend it" {
  tab = open_game()
  type_keys(tab, "so meg")
  expect gauges(tab) == "4/39 0/3 0/3 4/5 3" and advice(tab).starts_with("Crunch!")
  tab.press("escape")
  expect gauges(tab) == "2/39 0/3 0/3 4/5 3"
  expect advice(tab) == "6,163 words fit. Make letter 2 tall for a lantern."
}

test "the browser's shortcuts and other keys don't move the boat" {
  tab = open_game()
  for key in ["ctrl+l", "meta+r", "alt+d", "7", "left"] { tab.press(key) }
  expect gauges(tab) == "0/39 0/3 0/3 5/5 0"
}

test "a held letter moves once, and a held Backspace stops at the start of the word" {
  tab = open_game()
  type_keys(tab, "sail ")
  tab.key_down("o")
  tab.key_repeat("o")
  expect gauges(tab) == "5/39 1/3 0/3 5/5 25"
  tab.key_down("backspace")
  for _ in 0..6 { tab.key_repeat("backspace") }
  expect gauges(tab) == "4/39 1/3 0/3 5/5 25"
}

test "the keys on the screen sail the boat, and leave Enter to the game" {
  tab = open_game()
  for key in ["s", "o", "Space", "a", "x", "Backspace", "t"] { tab.click(key) }
  tab.press("enter")
  expect logbook(tab) == ["so +3", "at +3"]
  expect gauges(tab) == "4/39 1/3 0/3 5/5 21"
}
