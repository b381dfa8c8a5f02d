// What an arrival or a wreck shows, and how the player leaves it.
import test_tabs { BoundingBox, BrowserTab, css, wait }
import ./player {
  caption, diggers_words, gauges, hold, locks_address, open_game, own_words, type_keys,
}

with test_tabs

test "arriving shows the score, the stars, and the words that were hidden until then" {
  set_time_limit(120s)
  tab = open_game()
  expect tab.count(css("blockquote")) == 0
  type_keys(tab, own_words)
  expect tab.is_visible("Daylight! You scored 194.")
  expect tab.is_visible("Words 114 + lanterns 30 + coins 50")
  expect tab.texts(css(".awards .earned")) == ["Got through", "Not one knock"]
  expect tab.texts(css("blockquote")) == [diggers_words.trim()]
  expect tab.is_visible("That scores 238. You’re 44 behind.")
}

test "a screen reader is told which stars were missed" {
  set_time_limit(120s)
  tab = open_game()
  type_keys(tab, "b<{own_words}")
  expect tab.is_visible("Daylight! You scored 194.") and tab.count(css(".earned")) == 1
  expect tab.texts(css(".awards li"))
    == ["Got through", "Missed: Not one knock", "Missed: Every lantern and coin"]
}

test "the diggers can be matched, or beaten with longer words" {
  set_time_limit(120s)
  tab = open_game()
  type_keys(tab, diggers_words)
  expect tab.is_visible("That scores 238. You matched them.")
  wait(1s)
  tab.click("Sail it again")
  expect gauges(tab) == "0/39 0/3 0/3 5/5 0"
  type_keys(tab, "sailors swap swamp universally withdrawing a ")
  expect tab.is_visible("That scores 238. You beat them by 68!")
}

test "Enter goes on to the next tunnel, but not when it's pressed twice in a hurry" {
  set_time_limit(120s)
  tab = open_game()
  type_keys(tab, diggers_words)
  tab.press("enter")
  type_keys(tab, " <")
  expect tab.is_visible("Daylight! You scored 238.")
  wait(1s)
  tab.press("enter")
  expect tab.is_visible("Miller’s Arch") and tab.address() == "/?tunnel=miller"
}

test "an Enter that finishes the last word doesn't go on, however long it's held" {
  set_time_limit(120s)
  tab = open_game()
  type_keys(tab, diggers_words.trim())
  hold(tab, "enter", between_repeats: 375ms)
  expect tab.is_visible("Daylight! You scored 238.")
  tab.press("enter")
  expect caption(tab) == "Miller’s Arch" and gauges(tab).starts_with("0/39 ")
}

test "Enter leaves a wreck up at first, and then tries again with a new hull and new hints" {
  set_time_limit(120s)
  tab = open_game(address: locks_address)
  type_keys(tab, "so ?b<b<b<b<b")
  tab.press("enter")
  expect tab.is_visible("Glug, glug, glug.") and gauges(tab) == "2/39 0/3 0/3 0/5 3"
  wait(1s)
  tab.press("enter")
  expect caption(tab) == "Duckling Cut with locks" and gauges(tab) == "0/39 0/3 0/3 5/5 0"
  expect tab.is_visible("Hint (3)")
}

// Clicks whatever is now in the middle of the box, as someone would who isn't looking.
fn click_blindly(tab: BrowserTab, box: BoundingBox) {
  game = tab.bounding_box(css("#game"))
  tab.point_at(css("#game"), box.x + box.width / 2.0 - game.x, box.y + box.height / 2.0 - game.y)
  tab.pointer_down()
  tab.pointer_up()
}

test "a second tap on the key that sank the boat doesn't dismiss the wreck" {
  tab = open_game()
  tab.resize(390, 844)
  type_keys(tab, "b<b<b<b<")
  key = tab.bounding_box("b")
  for _ in 0..2 { click_blindly(tab, key) }
  expect tab.is_visible("Glug, glug, glug.")
}

test "no button of either ending takes a click that comes within half a second" {
  set_time_limit(120s)
  tab = open_game()
  type_keys(tab, each("b<b<b<b<b", diggers_words))
  ending = tab.texts(css(".ending"))
  wait(500ms)
  for button in tab.bounding_boxes(css(".helm button")) {
    click_blindly(tab, button)
    expect tab.texts(css(".ending")) == ending and tab.copied() is none
  }
}

test "five knocks sink the boat, and it can set off again" {
  tab = open_game()
  type_keys(tab, "so b<b<b<b<b")
  expect tab.is_visible("Glug, glug, glug.") and tab.count(css("blockquote")) == 0
  expect gauges(tab) == "2/39 0/3 0/3 0/5 3"
  wait(1s)
  tab.click("Try again")
  type_keys(tab, "so")
  tab.press("enter")
  expect gauges(tab) == "2/39 0/3 0/3 5/5 3"
}

test "a shared result has the score, the stars and a link" {
  set_time_limit(120s)
  tab = open_game()
  type_keys(tab, own_words)
  wait(1s)
  tab.click("Share")
  lines = (tab.copied() else "").lines()
  expect lines[1] == "Duckling Cut: 194 ★★☆"
  expect lines[2].starts_with("http") and lines[2].ends_with("/?tunnel=duckling")
}
