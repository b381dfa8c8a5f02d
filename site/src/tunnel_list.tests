import test_tabs { BrowserTab, css, wait }
import ./player {
  caption, diggers_words, entry, gauges, is_dialog_open, locks_address, logbook, marked_entry,
  open_game, own_words, pick, plain_address, store_bests, stored_bests, type_keys, unfinished_words,
}

with test_tabs

fn first_records(tab: BrowserTab) -> List<Text> {
  tab.click("Tunnels")
  shown = tab.texts(css(".tunnels small"))
  tab.click("Close")
  shown[..2]
}

test "the best voyage is remembered, and the next visit starts at the next tunnel" {
  set_time_limit(120s)
  tab = open_game()
  type_keys(tab, own_words)
  expect first_records(tab) == ["★★☆ Best 194", "☆☆☆"]
  wait(1s)
  tab.click("Sail it again")
  type_keys(tab, diggers_words)
  tab.visit("/")
  expect tab.is_visible("Miller’s Arch")
  expect first_records(tab) == ["★★★ Best 238", "☆☆☆"]
}

test "a best from an earlier visit outlasts a worse voyage" {
  set_time_limit(120s)
  tab = open_game(address: plain_address)
  store_bests(tab, [("duckling", 300, 1)])
  tab.reload()
  type_keys(tab, own_words)
  expect first_records(tab) == ["★★☆ Best 300", "☆☆☆"]
}

test "two tabs that sail at once keep each other's bests" {
  set_time_limit(240s)
  (first, second) = (open_game(), open_game(address: "/?tunnel=miller"))
  type_keys(first, diggers_words.trim())
  type_keys(second, "our sleepy miller keeps his best pony on a barge")
  type_keys(first, " ")
  type_keys(second, " ")

  // In Miller's Arch the words score 108, and there are three lanterns and three coins.
  for tab in [first, second] {
    expect first_records(tab) == ["★★★ Best 238", "★★★ Best 228"]
  }
}

test "a best outlasts the save of a tab that arrived too soon to have seen it" {
  set_time_limit(120s)
  tab = open_game()
  type_keys(tab, diggers_words)
  store_bests(tab, [("miller", 228, 3)])
  tab.reload()
  expect first_records(tab) == ["★★★ Best 238", "★★★ Best 228"]
}

// Local storage has no lock, and a browser that's killed puts back what it held a while before.
test "every result still counts after local storage is set back, emptied or damaged" {
  set_time_limit(240s)
  tab = open_game(address: plain_address)

  // The first voyage has the better score, and the second has more stars.
  type_keys(tab, "b<sailors swap swamp universally withdrawing a ")
  earlier = stored_bests(tab)
  tab.click("Start over")
  type_keys(tab, diggers_words)

  texts: List<Text?> = [earlier, none, `{"bests":{"salt":{"stars":9}}}`]
  for text in texts {
    for key in tab.stored_keys(:local) { tab.store(:local, key, none) }
    tab.store(:local, "records", text)
    tab.reload()
    expect first_records(tab) == ["★★★ Best 306", "☆☆☆"]
  }
}

test "a wreck leaves no record" {
  tab = open_game()
  type_keys(tab, "so b<b<b<b<b ")
  expect stored_bests(tab) is none
}

test "Esc and Start over don't save an unfinished voyage's score" {
  set_time_limit(120s)
  tab = open_game()
  type_keys(tab, unfinished_words)
  expect gauges(tab) == "35/39 0/3 0/3 5/5 223"
  tab.press("escape")
  tab.click("Start over")
  type_keys(tab, own_words)
  expect first_records(tab) == ["★★☆ Best 194", "☆☆☆"]
  tab.reload()
  expect first_records(tab) == ["★★☆ Best 194", "☆☆☆"]
}

// A score that was saved without stars would only show after an arrival, so this ends with one.
test "nothing else that's done short of arriving saves a score, and nor does a wreck" {
  set_time_limit(120s)
  tab = open_game()
  type_keys(tab, "{unfinished_words}< ?zz <<")
  tab.press("enter")
  for button in ["Sound", "How to play", "Close", "Tunnels", "Close"] { tab.click(button) }
  type_keys(tab, "g<g<g<g<g ")
  wait(1s)
  tab.click("Try again")
  tab.reload()
  type_keys(tab, own_words)
  expect first_records(tab) == ["★★☆ Best 194", "☆☆☆"]
}

test "records that can't be read are treated as none" {
  tab = open_game()
  store_bests(tab, [("duckling", 1, 9)])
  tab.reload()
  expect first_records(tab) == ["☆☆☆", "☆☆☆"]
}

test "picking a tunnel in the middle of a word starts afresh, and gives the keys back" {
  tab = open_game()
  type_keys(tab, "sail op")
  pick(tab, "3. Heron’s Gap")
  expect tab.address() == "/?tunnel=heron" and gauges(tab) == "0/47 0/3 0/4 5/5 0"
  type_keys(tab, " one ")
  expect logbook(tab) == ["one +6"]
}

test "picking the tunnel that you're in only closes the list" {
  tab = open_game()
  type_keys(tab, "a little gr")
  pick(tab, "1. Duckling Cut")
  expect gauges(tab) == "9/39 1/3 0/3 5/5 37" and not is_dialog_open(tab)
  type_keys(tab, "ey ")
  expect gauges(tab) == "11/39 1/3 1/3 5/5 72"
}

test "picking the open tunnel keeps all of an unfinished voyage, and gives the keys back" {
  set_time_limit(120s)
  name = each("1. Duckling Cut", "Today’s tunnel")
  tab = open_game(address: "/?tunnel=salt")
  pick(tab, name)

  // In turn, these leave a hint at the entrance, a finished word, a refusal and a jam.
  for keys in ["?", "so ", "zz ", "bgbg"] {
    type_keys(tab, keys)
    shown = tab.screen()
    pick(tab, name)
    expect tab.screen() == shown and tab.is_focused(css("#game"))
  }

  expect gauges(tab).contains(" 4/5 ")
}

test "picking the open tunnel starts afresh after an arrival or a wreck" {
  set_time_limit(120s)
  tab = open_game()
  type_keys(tab, each(diggers_words, "so b<b<b<b<b"))
  pick(tab, "1. Duckling Cut")
  expect gauges(tab) == "0/39 0/3 0/3 5/5 0"
}

test "keys don't reach the boat through the dialog" {
  tab = open_game()
  type_keys(tab, "so")
  tab.click("Tunnels")
  type_keys(tab, "b<<")
  tab.press("escape")
  type_keys(tab, " ")
  expect gauges(tab) == "2/39 0/3 0/3 5/5 3" and not is_dialog_open(tab)
}

test "a tunnel off the canal is the same after a reload" {
  (button, title) =
    each(("Today’s tunnel", "Daily tunnel "), ("An uncharted tunnel", "Uncharted no. "))
  tab = open_game()
  pick(tab, button)
  ahead = tab.name_of(css("canvas"))
  tab.reload()
  expect tab.has_text(css("hgroup"), title) and tab.name_of(css("canvas")) == ahead
}

// The first tunnel's best, and its number of gates, as the open list shows them.
fn first_entry(tab: BrowserTab) -> (Text, Int) {
  first = ".tunnels:first-of-type button:first-child"
  (tab.texts(css("{first} small"))[0], tab.count(css("{first} .gate")))
}

test "a tunnel has one best with locks and another without, and the switch shows each" {
  set_time_limit(240s)
  tab = open_game(address: locks_address)
  store_bests(tab, [("duckling", 238, 3)])
  tab.reload()
  expect caption(tab) == "Duckling Cut with locks"
  type_keys(tab, "normal rooms sweep cinnamon boat canal boats on ")
  expect tab.is_visible("Daylight! You scored 168.") and tab.count(css(".earned")) == 2

  for _ in 0..2 {
    expect caption(tab) == "Duckling Cut with locks ★★☆ Best 168"
    tab.click("Tunnels")
    expect tab.is_checked("Locks") and first_entry(tab) == ("★★☆ Best 168", 4)
    tab.click("Locks")
    expect first_entry(tab) == ("★★★ Best 238", 0)
    tab.reload()
  }

  tab.visit(plain_address)
  expect caption(tab) == "Duckling Cut ★★★ Best 238"
}

test "two tabs in one tunnel, with locks and without, each save only their own best" {
  set_time_limit(240s)
  (plain, locked) = (open_game(), open_game(address: locks_address))
  type_keys(plain, own_words.trim())
  type_keys(locked, diggers_words.trim())
  type_keys(plain, " ")
  type_keys(locked, " ")
  expect first_records(plain) == ["★★☆ Best 194", "☆☆☆"]
  expect first_records(locked) == ["★★★ Best 238", "☆☆☆"]
}

test "the switch leaves the voyage alone until a tunnel is picked, and then its setting lasts" {
  set_time_limit(240s)
  tab = open_game(address: "/?tunnel=duckling&locks=yes")
  type_keys(tab, "annivers")
  expect gauges(tab) == "8/39 0/3 0/3 5/5 0" and caption(tab) == "Duckling Cut"
  tab.click("Tunnels")
  expect tab.count(marked_entry()) == 1
  tab.click("Locks")
  expect tab.is_checked("Locks") and tab.count(marked_entry()) == 1
  tab.click("Close")
  expect gauges(tab) == "8/39 0/3 0/3 5/5 0" and caption(tab) == "Duckling Cut"

  tab.click("Tunnels")
  expect not tab.is_checked("Locks")
  tab.click("Close")

  // The letters so far wouldn't have opened the first gate.
  tab.press("escape")
  tab.click("Tunnels")
  tab.press_in("Locks", "space")
  tab.click(entry("1. Duckling Cut"))
  expect gauges(tab) == "0/39 0/3 0/3 5/5 0" and caption(tab) == "Duckling Cut with locks"
  expect tab.address() == locks_address

  type_keys(tab, diggers_words)
  wait(1s)
  tab.click("Share")
  lines = (tab.copied() else "").lines()
  expect lines[1] == "Duckling Cut with locks: 238 ★★★"
  expect lines[2].starts_with("http") and lines[2].ends_with("/?tunnel=duckling&locks=on")
  tab.click("Next tunnel")
  expect caption(tab) == "Miller’s Arch with locks" and tab.address() == "/?tunnel=miller&locks=on"
}

test "with locks, picking the open tunnel keeps the voyage, even if the switch is turned off" {
  tab = open_game(address: locks_address)
  type_keys(tab, "annive")
  shown = tab.screen()
  pick(tab, "1. Duckling Cut")
  expect tab.screen() == shown
  pick(tab, "1. Duckling Cut", flip_locks: true)
  expect gauges(tab) == "5/39 0/3 0/3 5/5 0" and tab.address() == plain_address
}

test "a tunnel off the canal opens as the switch is set" {
  set_time_limit(120s)
  (button, has_locks) = (each("Today’s tunnel", "An uncharted tunnel"), each(false, true))
  tab = open_game(address: if has_locks { "/" } else { locks_address })
  pick(tab, button, flip_locks: true)
  expect caption(tab).ends_with(" with locks") == has_locks
  expect tab.address().ends_with("&locks=on") == has_locks
}
