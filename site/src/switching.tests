// Switching Locks on the way.
import test_tabs { BrowserTab, css, wait }
import ./player {
  advice, bests_json, caption, diggers_words, entry, gauges, is_dialog_open, locks_address, logbook,
  marked_entry, open_game, pick, plain_address, store_bests, stored_bests, switch_locks, type_keys,
  undimmed_keys,
}

with test_tabs

fn caption_at(tab: BrowserTab, address: Str) -> Text {
  tab.visit(address)
  caption(tab)
}

test "a voyage carries on when the gates go, and its result counts without locks" {
  set_time_limit(240s)
  tab = open_game(address: locks_address)
  type_keys(tab, "a little grey du")
  expect gauges(tab) == "13/39 1/3 1/3 5/5 72"
  switch_locks(tab)
  expect not is_dialog_open(tab) and tab.is_focused(css("#game"))
  expect gauges(tab) == "13/39 1/3 1/3 5/5 72"
    and logbook(tab) == ["a +1", "little +21", "grey +10"]
  expect caption(tab) == "Duckling Cut" and tab.address() == plain_address
  expect advice(tab) == "54 words fit. Make letter 5 deep for a coin."

  type_keys(tab, "ck swims near some warm canoes on ")
  expect tab.is_visible("Daylight! You scored 149.") and tab.count(css(".earned")) == 2
  expect caption(tab) == "Duckling Cut ★★☆ Best 149"
  wait(1s)
  tab.click("Next tunnel")
  expect caption(tab) == "Miller’s Arch" and tab.address() == "/?tunnel=miller"
  expect caption_at(tab, locks_address) == "Duckling Cut with locks"
}

test "a bumped boat is freed when the gates go, without the letter that bumped" {
  set_time_limit(120s)
  tab = open_game(address: locks_address)
  type_keys(tab, "anniversaries")
  expect gauges(tab) == "5/39 0/3 0/3 5/5 0" and advice(tab).starts_with("Bump!")
  switch_locks(tab)
  expect gauges(tab) == "5/39 0/3 0/3 5/5 0" and undimmed_keys(tab) == "abcdefhiklmnorstuvwxz"
  type_keys(tab, "ersaries ")
  expect gauges(tab) == "13/39 0/3 0/3 5/5 91"
}

test "a voyage carries on when the gates come, and its result counts with locks" {
  set_time_limit(240s)
  tab = open_game()
  type_keys(tab, "a little grey duck ")
  switch_locks(tab)
  expect gauges(tab) == "15/39 1/3 1/3 5/5 82"
  expect caption(tab) == "Duckling Cut with locks" and tab.address() == locks_address
  expect advice(tab) == "2,101 words fit. Make letter 1 deep for the gate."
  expect undimmed_keys(tab) == "gjpqy"
  type_keys(tab, "t")
  expect advice(tab) == "Bump! The gate needs a deep letter. Press Backspace."

  type_keys(tab, "<paddles under the low bridge ")
  expect tab.is_visible("Daylight! You scored 238.") and tab.count(css(".earned")) == 3
  wait(1s)
  tab.click("Share")
  lines = (tab.copied() else "").lines()
  expect lines[1] == "Duckling Cut with locks: 238 ★★★" and lines[2].ends_with(locks_address)
  tab.click("Sail it again")
  expect caption(tab) == "Duckling Cut with locks ★★★ Best 238" and tab.address() == locks_address
  expect caption_at(tab, plain_address) == "Duckling Cut"
}

test "switching gives back no knock or hint, and a knocked boat stays stuck" {
  set_time_limit(240s)
  tab = open_game(address: locks_address)
  type_keys(tab, "b?b")
  hinted = tab.texts(css(".hint b"))
  expect hinted.size == 3
  for _ in 0..3 {
    switch_locks(tab)
    expect gauges(tab) == "0/39 0/3 0/3 3/5 0" and advice(tab).starts_with("Clonk!")
    expect tab.is_visible("Hint (2)") and tab.texts(css(".hint b")) == hinted
  }

  type_keys(tab, "<{diggers_words}")
  expect tab.is_visible("Daylight! You scored 238.") and tab.count(css(".earned")) == 2
}

test "switching after an arrival or a wreck starts afresh" {
  set_time_limit(240s)
  tab = open_game()
  type_keys(tab, diggers_words)
  switch_locks(tab)
  expect gauges(tab) == "0/39 0/3 0/3 5/5 0" and caption(tab) == "Duckling Cut with locks"
  type_keys(tab, "b<".repeat(5))
  expect tab.is_visible("Glug, glug, glug.")
  switch_locks(tab)
  expect gauges(tab) == "0/39 0/3 0/3 5/5 0" and caption(tab) == "Duckling Cut ★★★ Best 238"
}

test "today's tunnel can be switched again and again, and a reload keeps only the setting" {
  set_time_limit(120s)
  tab = open_game()
  pick(tab, "Today’s tunnel")
  type_keys(tab, "so ")
  for _ in 0..3 { switch_locks(tab) }
  title = caption(tab)
  expect title.starts_with("Daily tunnel ") and title.ends_with(" with locks")
  expect gauges(tab).starts_with("2/") and logbook(tab) == ["so +3"]
  tab.reload()
  expect gauges(tab).starts_with("0/") and caption(tab) == title
}

test "switching saves nothing, even a Space from the end, and shows each setting's best" {
  set_time_limit(240s)
  tab = open_game(address: plain_address)
  bests: List<(Text, Int, Int)> = [("duckling", 7, 1), ("locks/duckling", 9, 2)]
  store_bests(tab, bests)
  type_keys(tab, diggers_words.trim())
  switch_locks(tab)
  expect caption(tab) == "Duckling Cut with locks ★★☆ Best 9"
  switch_locks(tab)
  expect caption(tab) == "Duckling Cut ★☆☆ Best 7"
  expect advice(tab) == "Press Space to finish “bridge”."
  expect stored_bests(tab) == bests_json(bests)
  expect caption_at(tab, locks_address) == "Duckling Cut with locks ★★☆ Best 9"
}

test "locks stay off past a gate that wasn't opened, until the boat backs up as it's told" {
  set_time_limit(120s)
  tab = open_game(address: locks_address)
  type_keys(tab, "b<annive")
  switch_locks(tab)
  type_keys(tab, "ers")
  switch_locks(tab)
  expect advice(tab)
    == "Locks stay off: the gate at length 6 needs a tall letter. Back up to length 5, and switch again."
  expect gauges(tab) == "8/39 0/3 0/3 4/5 0"
  expect caption(tab) == "Duckling Cut" and tab.address() == plain_address
  expect not is_dialog_open(tab) and tab.is_focused(css("#game"))

  type_keys(tab, "<<<")
  switch_locks(tab)
  expect gauges(tab) == "5/39 0/3 0/3 4/5 0" and caption(tab) == "Duckling Cut with locks"
  expect advice(tab) == "No new word fits from here. Press Backspace."
}

test "the advice says why locks stay off until the next key, even to a boat that's stuck" {
  set_time_limit(120s)
  (keys, next_key) = each(("summer", " "), ("summer b", "<"))
  tab = open_game()
  type_keys(tab, keys)
  switch_locks(tab)
  expect advice(tab).starts_with("Locks stay off: ")
  type_keys(tab, next_key)
  expect advice(tab).ends_with(" words fit. Make letter 5 deep for a coin.")
}

test "locks stay off past an unopened gate in an uncharted tunnel too" {
  set_time_limit(120s)
  tab = open_game(address: "/?tunnel=1")
  type_keys(tab, "anniversaries ")
  switch_locks(tab)
  expect gauges(tab).starts_with("13/74 ") and gauges(tab).ends_with(" 91")
  expect caption(tab) == "Uncharted no. 1" and tab.address() == "/?tunnel=1"
  expect advice(tab)
    == "Locks stay off: the gate at length 9 needs a tall letter. Back up to length 8, and switch again."
}

test "the switch leaves the voyage alone until a tunnel is picked, and then its setting lasts" {
  set_time_limit(240s)
  tab = open_game(address: "/?tunnel=duckling&locks=yes")
  type_keys(tab, "annivers")
  expect gauges(tab) == "8/39 0/3 0/3 5/5 0" and caption(tab) == "Duckling Cut"
  tab.click("Tunnels")
  expect tab.count(marked_entry()) == 1
  tab.click("Locks")
  expect tab.is_checked("Locks") and tab.count(marked_entry()) == 1
  tab.click("Close")
  expect gauges(tab) == "8/39 0/3 0/3 5/5 0" and caption(tab) == "Duckling Cut"

  tab.click("Tunnels")
  expect not tab.is_checked("Locks")
  tab.click("Close")

  // The letters so far wouldn't have opened the first gate.
  tab.press("escape")
  tab.click("Tunnels")
  tab.press_in("Locks", "space")
  tab.click(entry("1. Duckling Cut"))
  expect gauges(tab) == "0/39 0/3 0/3 5/5 0" and caption(tab) == "Duckling Cut with locks"
  expect tab.address() == locks_address

  type_keys(tab, diggers_words)
  wait(1s)
  tab.click("Share")
  lines = (tab.copied() else "").lines()
  expect lines[1] == "Duckling Cut with locks: 238 ★★★"
  expect lines[2].starts_with("http") and lines[2].ends_with("/?tunnel=duckling&locks=on")
  tab.click("Next tunnel")
  expect caption(tab) == "Miller’s Arch with locks" and tab.address() == "/?tunnel=miller&locks=on"
}

test "with locks, picking the open tunnel keeps the voyage, even if the switch is turned off" {
  tab = open_game(address: locks_address)
  type_keys(tab, "annive")
  shown = tab.screen()
  pick(tab, "1. Duckling Cut")
  expect tab.screen() == shown
  pick(tab, "1. Duckling Cut", flip_locks: true)
  expect gauges(tab) == "5/39 0/3 0/3 5/5 0" and tab.address() == plain_address
}
