import test_tabs { css }
import ./player { gauges, logbook, open_game, switch_locks, type_keys }

with test_tabs

test "a hint stays while it's typed, catches the lantern, and then goes" {
  tab = open_game()
  type_keys(tab, "zx?")
  hinted = tab.texts(css(".hint b"))
  expect hinted.size == 3
  type_keys(tab, hinted[0])
  expect tab.texts(css(".hint b")) == hinted and gauges(tab).contains(" 1/3 0/3 5/5 ")
  type_keys(tab, " ")
  expect tab.count(css(".hint b")) == 0 and logbook(tab).size == 1
}

test "asking twice in one place costs one hint, and each voyage has three" {
  tab = open_game()
  tab.click("Hint (3)")
  tab.click("Hint (2)")
  expect tab.is_visible("Hint (2)")
  type_keys(tab, "a ?i ?so ?")
  expect tab.is_disabled("Hint (0)") and tab.count(css(".hint b")) == 0
  tab.click("Start over")
  expect tab.is_visible("Hint (3)") and tab.count(css(".hint b")) == 0
}

test "? with Ctrl or Alt held asks for no hint" {
  tab = open_game()
  for key in ["ctrl+?", "alt+?", "ctrl+alt+?"] { tab.press(key) }
  expect tab.is_visible("Hint (3)")
  tab.press("?")
  expect tab.is_visible("Hint (2)")
}

test "a hint shows only after the words that it was given for, and backing up doesn't refund it" {
  tab = open_game()
  type_keys(tab, "so ?")
  hinted = tab.texts(css(".hint b"))
  expect hinted.size == 3
  type_keys(tab, "<<<on ")
  expect tab.count(css(".hint b")) == 0 and tab.is_visible("Hint (2)")
  type_keys(tab, "<<<so ")
  expect tab.texts(css(".hint b")) == hinted and tab.is_visible("Hint (2)")
}

test "a hint frees a stuck boat, but doesn't mend it or raise a sunken one" {
  tab = open_game()
  type_keys(tab, "b?")
  expect tab.count(css(".hint b")) == 3
  type_keys(tab, "so ")
  expect gauges(tab) == "2/39 0/3 0/3 4/5 3"
  type_keys(tab, "b<b<b<b?")
  expect tab.is_visible("Glug, glug, glug.") and tab.count(css(".hint b")) == 0
}

// With locks, the fourth letter after "so" has to be tall.
test "a hint from before the gates came doesn't lead into one, and costs no more" {
  set_time_limit(120s)
  tab = open_game()
  type_keys(tab, "so ?st")
  expect tab.texts(css(".hint b")) == ["studs", "stiles", "abeam"]
  switch_locks(tab)
  expect tab.texts(css(".hint b")) == ["studs", "stiles", "slate"] and tab.is_visible("Hint (2)")
  switch_locks(tab)
  expect tab.texts(css(".hint b")) == ["studs", "stiles", "abeam"] and tab.is_visible("Hint (2)")
}

test "a hint that the boat backs up to takes in the gates that have come since" {
  set_time_limit(120s)
  tab = open_game()
  type_keys(tab, "so ?a ?i ?")
  switch_locks(tab)
  type_keys(tab, "<<<<")
  expect tab.texts(css(".hint b")) == ["studs", "stiles", "slate"] and tab.is_disabled("Hint (0)")
  type_keys(tab, "slate ")
  expect logbook(tab) == ["so +3", "slate +15"]
}
