import test_tabs { css }
import ./player { gauges, open_game }

with test_tabs

test "the help publishes the height and depth of all 26 letters" {
  tab = open_game()
  tab.click("How to play")
  expect tab.texts(css(".shapes small"))
    == ["Tall: height 2, depth 0", "Small: height 1, depth 0", "Deep: height 1, depth 1"]
  expect tab.texts(css(".shapes b"))
    == ["b d f h k l t", "a c e i m n o r s u v w x z", "g j p q y"]
}

test "the help explains gates and bumps" {
  tab = open_game()
  tab.click("How to play")
  expect tab.has_text(css(".rules"), "A tall gate ▲ opens for any tall letter, and a deep gate ▼")
  expect tab.has_text(css(".rules"), "only a bump")
}

test "the help says that Locks can be switched on the way" {
  tab = open_game()
  tab.click("How to play")
  expect tab.has_text(css(".rules"), "Locks can be switched on the way")
}

test "the word list can be searched without moving the boat" {
  tab = open_game()
  tab.click("How to play")
  tab.type(css("input"), " Cana")
  expect tab.texts(css(".matches")) == ["canal, canals, canaries, canary"]
  tab.press_in(css("input"), "x")
  expect tab.texts(css(".matches")) == ["No word starts that way."]
  tab.type(css("input"), "a")
  expect tab.texts(css(".matches"))[0].ends_with(" more")
  expect gauges(tab) == "0/39 0/3 0/3 5/5 0"
}

test "the search shows up to 30 matches, and counts the rest" {
  tab = open_game()
  tab.click("How to play")
  tab.type(css("input"), "sun")
  all = tab.texts(css(".matches"))[0]
  expect all.starts_with("sun, ") and all.ends_with(", sunup") and all.words().list().size == 30
  tab.type(css("input"), "bat")
  first_30 = tab.texts(css(".matches"))[0]
  expect first_30.starts_with("bat, batch,") and first_30.ends_with("battling, and 1 more")
}

test "the search finds a word's proper spelling, and no other" {
  tab = open_game()
  tab.click("How to play")
  for word in ["panicking", "picnicked", "mimicking", "thirteenth", "tunnelling", "canceling"] {
    tab.type(css("input"), word)
    expect tab.texts(css(".matches"))[0].cut(',').0 == word
  }

  for word in ["panicing", "picniced", "rereaded", "compeled", "sailled"] {
    tab.type(css("input"), word)
    expect tab.texts(css(".matches")) == ["No word starts that way."]
  }
}
