// Saving results, and the bests that show by the open tunnel's name and in the list.
import test_tabs { BrowserTab, css, wait }
import ./player {
  caption, diggers_words, gauges, locks_address, open_game, own_words, pick, plain_address,
  store_bests, stored_bests, type_keys, unfinished_words,
}

with test_tabs

test "an uncharted tunnel shows its own best, which outlasts a reload and a worse voyage" {
  set_time_limit(240s)
  tab = open_game(address: "/?tunnel=1")
  type_keys(tab, "brave sailors argued under mighty ruins ")
  type_keys(tab, "although young geese danced near empty lagoons")
  expect caption(tab) == "Uncharted no. 1"
  type_keys(tab, " ")
  expect caption(tab) == "Uncharted no. 1 ★★★ Best 480"
  tab.reload()
  expect caption(tab) == "Uncharted no. 1 ★★★ Best 480"

  type_keys(tab, "anniversaries accessories commissions ")
  type_keys(tab, "concessions concussions consciences convenience ")
  expect tab.is_visible("Daylight! You scored 442.") and tab.count(css(".earned")) == 2
  expect caption(tab) == "Uncharted no. 1 ★★★ Best 480"
  tab.visit("/?tunnel=2")
  expect caption(tab) == "Uncharted no. 2"
}

test "a past day's tunnel shows its best when its link is opened again" {
  set_time_limit(120s)
  tab = open_game(address: "/?tunnel=2027-01-07")
  type_keys(tab, "quiet ducklings argued near narrow pillars ")
  type_keys(tab, "before shy geese yawned amid rusty gates ")
  tab.visit("/?tunnel=2027-01-07")
  expect caption(tab) == "Daily tunnel 2027-01-07 ★★★ Best 428"
  pick(tab, "Today’s tunnel")
  expect caption(tab) == "Daily tunnel 2027-03-01"
}

test "an old best shows until an arrival betters it, and doesn't follow to the next tunnel" {
  set_time_limit(120s)
  tab = open_game(address: plain_address)
  store_bests(tab, [("duckling", 99, 1), ("miller", 150, 2)])
  tab.reload()
  expect caption(tab) == "Duckling Cut ★☆☆ Best 99"
  expect tab.name_of(css("hgroup .stars")) == "1 star"
  type_keys(tab, diggers_words)
  expect caption(tab) == "Duckling Cut ★★★ Best 238"
  wait(1s)
  tab.click("Next tunnel")
  expect caption(tab) == "Miller’s Arch ★★☆ Best 150"
}

// The bests that the list shows for the first two tunnels.
fn first_bests(tab: BrowserTab) -> List<Text> {
  tab.click("Tunnels")
  shown = tab.texts(css(".tunnels small"))
  tab.click("Close")
  shown[..2]
}

test "the best voyage is remembered on the next visit" {
  set_time_limit(120s)
  tab = open_game()
  type_keys(tab, own_words)
  expect first_bests(tab) == ["★★☆ Best 194", "☆☆☆"]
  wait(1s)
  tab.click("Sail it again")
  type_keys(tab, diggers_words)
  tab.visit("/")
  expect first_bests(tab) == ["★★★ Best 238", "☆☆☆"]
}

test "a best from an earlier visit outlasts a worse voyage" {
  set_time_limit(120s)
  tab = open_game(address: plain_address)
  store_bests(tab, [("duckling", 300, 1)])
  tab.reload()
  type_keys(tab, own_words)
  expect first_bests(tab) == ["★★☆ Best 300", "☆☆☆"]
}

test "two tabs that sail at once keep each other's bests" {
  set_time_limit(240s)
  (first, second) = (open_game(), open_game(address: "/?tunnel=miller"))
  type_keys(first, diggers_words.trim())
  type_keys(second, "our sleepy miller keeps his best pony on a barge")
  type_keys(first, " ")
  type_keys(second, " ")

  // In Miller's Arch the words score 108, and there are three lanterns and three coins.
  for tab in [first, second] { expect first_bests(tab) == ["★★★ Best 238", "★★★ Best 228"] }
}

test "a best outlasts the save of a tab that arrived too soon to have seen it" {
  set_time_limit(120s)
  tab = open_game()
  type_keys(tab, diggers_words)
  store_bests(tab, [("miller", 228, 3)])
  tab.reload()
  expect first_bests(tab) == ["★★★ Best 238", "★★★ Best 228"]
}

// Local storage has no lock, and a browser that's killed puts back what it held a while before.
test "every result still counts after local storage is set back, emptied or damaged" {
  set_time_limit(240s)
  tab = open_game(address: plain_address)

  // The first voyage has the better score, and the second has more stars.
  type_keys(tab, "b<sailors swap swamp universally withdrawing a ")
  earlier = stored_bests(tab)
  tab.click("Start over")
  type_keys(tab, diggers_words)

  texts: List<Text?> = [earlier, none, `{"bests":{"salt":{"stars":9}}}`]
  for text in texts {
    for key in tab.stored_keys(:local) { tab.store(:local, key, none) }
    tab.store(:local, "records", text)
    tab.reload()
    expect first_bests(tab) == ["★★★ Best 306", "☆☆☆"]
  }
}

test "a wreck leaves no result" {
  tab = open_game()
  type_keys(tab, "so b<b<b<b<b ")
  expect stored_bests(tab) is none
}

test "Esc and Start over don't save an unfinished voyage's score" {
  set_time_limit(120s)
  tab = open_game()
  type_keys(tab, unfinished_words)
  expect gauges(tab) == "35/39 0/3 0/3 5/5 223"
  tab.press("escape")
  tab.click("Start over")
  type_keys(tab, own_words)
  expect first_bests(tab) == ["★★☆ Best 194", "☆☆☆"]
  tab.reload()
  expect first_bests(tab) == ["★★☆ Best 194", "☆☆☆"]
}

// A score that was saved without stars would only show after an arrival, so this ends with one.
test "nothing else that's done short of arriving saves a score, and nor does a wreck" {
  set_time_limit(120s)
  tab = open_game()
  type_keys(tab, "{unfinished_words}< ?zz <<")
  tab.press("enter")
  for button in ["Sound", "How to play", "Close", "Tunnels", "Close"] { tab.click(button) }
  type_keys(tab, "g<g<g<g<g ")
  wait(1s)
  tab.click("Try again")
  tab.reload()
  type_keys(tab, own_words)
  expect first_bests(tab) == ["★★☆ Best 194", "☆☆☆"]
}

test "stored bests that can't be read are treated as none" {
  tab = open_game()
  store_bests(tab, [("duckling", 1, 9)])
  tab.reload()
  expect first_bests(tab) == ["☆☆☆", "☆☆☆"]
}

// The first tunnel's best, and its number of gates, as the open list shows them.
fn first_entry(tab: BrowserTab) -> (Text, Int) {
  first = ".tunnels:first-of-type button:first-child"
  (tab.texts(css("{first} small"))[0], tab.count(css("{first} .gate")))
}

test "a tunnel has one best with locks and another without, and the switch shows each" {
  set_time_limit(240s)
  tab = open_game(address: locks_address)
  store_bests(tab, [("duckling", 238, 3)])
  tab.reload()
  expect caption(tab) == "Duckling Cut with locks"
  type_keys(tab, "normal rooms sweep cinnamon boat canal boats on ")
  expect tab.is_visible("Daylight! You scored 168.") and tab.count(css(".earned")) == 2

  for _ in 0..2 {
    expect caption(tab) == "Duckling Cut with locks ★★☆ Best 168"
    tab.click("Tunnels")
    expect tab.is_checked("Locks") and first_entry(tab) == ("★★☆ Best 168", 4)
    tab.click("Locks")
    expect first_entry(tab) == ("★★★ Best 238", 0)
    tab.reload()
  }

  tab.visit(plain_address)
  expect caption(tab) == "Duckling Cut ★★★ Best 238"
}

test "two tabs in one tunnel, with locks and without, each save only their own best" {
  set_time_limit(240s)
  (plain, locked) = (open_game(), open_game(address: locks_address))
  type_keys(plain, own_words.trim())
  type_keys(locked, diggers_words.trim())
  type_keys(plain, " ")
  type_keys(locked, " ")
  expect first_bests(plain) == ["★★☆ Best 194", "☆☆☆"]
  expect first_bests(locked) == ["★★★ Best 238", "☆☆☆"]
}
