// Which tunnel a visit opens first, and which comes next.
import test_tabs { wait }
import ./player { caption, diggers_words, locks_address, open_game, store_bests, type_keys }
import ./rules/canal { Stop, inscription }

with test_tabs

test "a link opens its own tunnel, and a broken one opens the first" {
  expect open_game(address: "/?tunnel=salt").is_visible("Salt Gallery")
  expect open_game(address: "/?tunnel=atlantis").is_visible("Duckling Cut")
}

test "locks are ignored unless a real tunnel is named" {
  tab = open_game(address: each("/?locks=on", "/?tunnel=atlantis&locks=on"))
  expect caption(tab) == "Duckling Cut"
}

test "the visit after an arrival starts at the next tunnel" {
  set_time_limit(120s)
  tab = open_game()
  type_keys(tab, diggers_words)
  tab.visit("/")
  expect tab.is_visible("Miller’s Arch")
}

test "a visit opens the first tunnel without locks once all are finished both ways" {
  tab = open_game()
  ids = Stop.all.flat_map(stop => ["{stop.name}", "locks/{stop.name}"])
  store_bests(tab, ids.map(id => (id, 1, 1)))
  tab.reload()
  expect caption(tab) == "Duckling Cut ★☆☆ Best 1"
}

test "the end of the canal leads to locks, and so does the next visit" {
  set_time_limit(240s)
  tab = open_game()
  store_bests(tab, Stop.all[..11].map(stop => ("{stop.name}", 1, 1)))
  tab.reload()
  expect caption(tab) == "The Long Dark"
  type_keys(tab, "{inscription(:dark)} ")
  wait(1s)
  tab.click("Next tunnel")
  expect caption(tab) == "Duckling Cut with locks" and tab.address() == locks_address
  tab.visit("/")
  expect caption(tab) == "Duckling Cut with locks"
}

test "locks follow the last tunnel on the canal, even if the others are unfinished" {
  set_time_limit(120s)
  tab = open_game(address: "/?tunnel=dark")
  type_keys(tab, "every journey through darkness ends in morning ")
  type_keys(tab, "so type bravely captain for day is near ")
  wait(1s)
  tab.click("Next tunnel")
  expect caption(tab) == "Duckling Cut with locks"
}

test "an uncharted tunnel with locks follows the last on the canal with locks" {
  set_time_limit(120s)
  tab = open_game(address: "/?tunnel=dark&locks=on")
  type_keys(tab, "{inscription(:dark)} ")
  wait(1s)
  tab.click("Next tunnel")
  expect caption(tab).starts_with("Uncharted no. ") and caption(tab).ends_with(" with locks")
  expect tab.address().ends_with("&locks=on")
}

test "an uncharted tunnel follows one off the canal, with the same setting" {
  set_time_limit(240s)
  locks = each("", "&locks=on")
  tab = open_game(address: "/?tunnel=2027-01-07{locks}")
  type_keys(tab, "quiet ducklings argued near narrow pillars ")
  type_keys(tab, "before shy geese yawned amid rusty gates ")
  wait(1s)
  tab.click("Next tunnel")
  expect caption(tab).starts_with("Uncharted no. ")
  expect caption(tab).ends_with(" with locks") == (locks != "")
}
