// The best that's shown by the open tunnel's name.
import test_tabs { css, wait }
import ./player { caption, diggers_words, open_game, pick, plain_address, store_bests, type_keys }

with test_tabs

test "an uncharted tunnel shows its own best, which outlasts a reload and a worse voyage" {
  set_time_limit(240s)
  tab = open_game(address: "/?tunnel=1")
  type_keys(tab, "brave sailors argued under mighty ruins ")
  type_keys(tab, "although young geese danced near empty lagoons")
  expect caption(tab) == "Uncharted no. 1"
  type_keys(tab, " ")
  expect caption(tab) == "Uncharted no. 1 ★★★ Best 480"
  tab.reload()
  expect caption(tab) == "Uncharted no. 1 ★★★ Best 480"

  type_keys(tab, "anniversaries accessories commissions ")
  type_keys(tab, "concessions concussions consciences convenience ")
  expect tab.is_visible("Daylight! You scored 442.") and tab.count(css(".earned")) == 2
  expect caption(tab) == "Uncharted no. 1 ★★★ Best 480"
  tab.visit("/?tunnel=2")
  expect caption(tab) == "Uncharted no. 2"
}

test "a past day's tunnel shows its best when its link is opened again" {
  set_time_limit(120s)
  tab = open_game(address: "/?tunnel=2027-01-07")
  type_keys(tab, "quiet ducklings argued near narrow pillars ")
  type_keys(tab, "before shy geese yawned amid rusty gates ")
  tab.visit("/?tunnel=2027-01-07")
  expect caption(tab) == "Daily tunnel 2027-01-07 ★★★ Best 428"
  pick(tab, "Today’s tunnel")
  expect caption(tab) == "Daily tunnel 2027-03-01"
}

test "an old best shows until an arrival betters it, and doesn't follow to the next tunnel" {
  set_time_limit(120s)
  tab = open_game(address: plain_address)
  store_bests(tab, [("duckling", 99, 1), ("miller", 150, 2)])
  tab.reload()
  expect caption(tab) == "Duckling Cut ★☆☆ Best 99"
  expect tab.name_of(css("hgroup .stars")) == "1 star"
  type_keys(tab, diggers_words)
  expect caption(tab) == "Duckling Cut ★★★ Best 238"
  wait(1s)
  tab.click("Next tunnel")
  expect caption(tab) == "Miller’s Arch ★★☆ Best 150"
}
