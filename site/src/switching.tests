// Switching Locks on the way.
import clock { FakeClock }
import test_tabs { BrowserTab, css, wait }
import ./player {
  advice, bests_json, caption, diggers_words, entry, gauges, is_dialog_open, locks_address, logbook,
  marked_entry, open_game, pick, plain_address, store_bests, stored_bests, switch_locks, type_keys,
  undimmed_keys,
}

with test_tabs

fn caption_at(tab: BrowserTab, address: Str) -> Text {
  tab.visit(address)
  caption(tab)
}

test "a voyage carries on when the gates go, and its result counts without locks" {
  set_time_limit(240s)
  tab = open_game(address: locks_address)
  type_keys(tab, "a little grey du")
  expect gauges(tab) == "13/39 1/3 1/3 5/5 72"
  switch_locks(tab)
  expect not is_dialog_open(tab) and tab.is_focused(css("#game"))
  expect gauges(tab) == "13/39 1/3 1/3 5/5 72"
    and logbook(tab) == ["a +1", "little +21", "grey +10"]
  expect caption(tab) == "Duckling Cut" and tab.address() == plain_address
  expect advice(tab) == "54 words fit. Make letter 5 deep for a coin."

  type_keys(tab, "ck swims near some warm canoes on ")
  expect tab.is_visible("Daylight! You scored 149.") and tab.count(css(".earned")) == 2
  expect caption(tab) == "Duckling Cut ★★☆ Best 149"
  wait(1s)
  tab.click("Next tunnel")
  expect caption(tab) == "Miller’s Arch" and tab.address() == "/?tunnel=miller"
  expect caption_at(tab, locks_address) == "Duckling Cut with locks"
}

test "a bumped boat is freed when the gates go, without the letter that bumped" {
  set_time_limit(120s)
  tab = open_game(address: locks_address)
  type_keys(tab, "anniversaries")
  expect gauges(tab) == "5/39 0/3 0/3 5/5 0" and advice(tab).starts_with("Bump!")
  switch_locks(tab)
  expect gauges(tab) == "5/39 0/3 0/3 5/5 0" and undimmed_keys(tab) == "abcdefhiklmnorstuvwxz"
  type_keys(tab, "ersaries ")
  expect gauges(tab) == "13/39 0/3 0/3 5/5 91"
}

test "a voyage carries on when the gates come, and its result counts with locks" {
  set_time_limit(240s)
  tab = open_game()
  type_keys(tab, "a little grey duck ")
  switch_locks(tab)
  expect gauges(tab) == "15/39 1/3 1/3 5/5 82"
  expect caption(tab) == "Duckling Cut with locks" and tab.address() == locks_address
  expect advice(tab) == "2,101 words fit. Make letter 1 deep for the gate."
  expect undimmed_keys(tab) == "gjpqy"
  type_keys(tab, "t")
  expect advice(tab) == "Bump! The gate needs a deep letter. Press Backspace."

  type_keys(tab, "<paddles under the low bridge ")
  expect tab.is_visible("Daylight! You scored 238.") and tab.count(css(".earned")) == 3
  wait(1s)
  tab.click("Share")
  lines = (tab.copied() else "").lines()
  expect lines[1] == "Duckling Cut with locks: 238 ★★★" and lines[2].ends_with(locks_address)
  tab.click("Sail it again")
  expect caption(tab) == "Duckling Cut with locks ★★★ Best 238" and tab.address() == locks_address
  expect caption_at(tab, plain_address) == "Duckling Cut"
}

test "switching gives back no knock or hint, and a knocked boat stays stuck" {
  set_time_limit(240s)
  tab = open_game(address: locks_address)
  type_keys(tab, "b?b")
  hinted = tab.texts(css(".hint b"))
  expect hinted.size == 3
  for _ in 0..3 {
    switch_locks(tab)
    expect gauges(tab) == "0/39 0/3 0/3 3/5 0" and advice(tab).starts_with("Clonk!")
    expect tab.is_visible("Hint (2)") and tab.texts(css(".hint b")) == hinted
  }

  type_keys(tab, "<{diggers_words}")
  expect tab.is_visible("Daylight! You scored 238.") and tab.count(css(".earned")) == 2
}

test "the open tunnel is marked with either setting, and picking another starts afresh" {
  set_time_limit(120s)
  tab = open_game()
  type_keys(tab, "so ")
  tab.click("Tunnels")
  tab.click("Locks")
  expect tab.texts(css("[aria-current] b")) == ["1. Duckling Cut"]
  tab.click("Close")
  expect gauges(tab) == "2/39 0/3 0/3 5/5 3" and caption(tab) == "Duckling Cut"
  pick(tab, "2. Miller’s Arch", flip_locks: true)
  expect gauges(tab) == "0/39 0/3 0/3 5/5 0" and caption(tab) == "Miller’s Arch with locks"
}

test "switching after an arrival or a wreck starts afresh" {
  set_time_limit(240s)
  tab = open_game()
  type_keys(tab, diggers_words)
  switch_locks(tab)
  expect gauges(tab) == "0/39 0/3 0/3 5/5 0" and caption(tab) == "Duckling Cut with locks"
  type_keys(tab, "b<".repeat(5))
  expect tab.is_visible("Glug, glug, glug.")
  switch_locks(tab)
  expect gauges(tab) == "0/39 0/3 0/3 5/5 0" and caption(tab) == "Duckling Cut ★★★ Best 238"
}

test "today's tunnel can be switched again and again, and a reload keeps only the setting" {
  set_time_limit(120s)
  tab = open_game()
  pick(tab, "Today’s tunnel")
  type_keys(tab, "so ")
  for _ in 0..3 { switch_locks(tab) }
  title = caption(tab)
  expect title.starts_with("Daily tunnel ") and title.ends_with(" with locks")
  expect gauges(tab).starts_with("2/") and logbook(tab) == ["so +3"]
  tab.reload()
  expect gauges(tab).starts_with("0/") and caption(tab) == title
}

test "switching saves nothing, even a Space from the end, and shows each setting's best" {
  set_time_limit(240s)
  tab = open_game(address: plain_address)
  bests: List<(Text, Int, Int)> = [("duckling", 7, 1), ("locks/duckling", 9, 2)]
  store_bests(tab, bests)
  type_keys(tab, diggers_words.trim())
  switch_locks(tab)
  expect caption(tab) == "Duckling Cut with locks ★★☆ Best 9"
  switch_locks(tab)
  expect caption(tab) == "Duckling Cut ★☆☆ Best 7"
  expect advice(tab) == "Press Space to finish “bridge”."
  expect stored_bests(tab) == bests_json(bests)
  expect caption_at(tab, locks_address) == "Duckling Cut with locks ★★☆ Best 9"
}

test "locks stay off past a gate that wasn't opened, until the boat backs up as it's told" {
  set_time_limit(120s)
  tab = open_game(address: locks_address)
  type_keys(tab, "b<annive")
  switch_locks(tab)
  type_keys(tab, "ers")
  switch_locks(tab)
  expect advice(tab)
    == "Locks stay off: the gate at length 6 needs a tall letter. Back up to length 5, and switch again."
  expect gauges(tab) == "8/39 0/3 0/3 4/5 0"
  expect caption(tab) == "Duckling Cut" and tab.address() == plain_address
  expect not is_dialog_open(tab) and tab.is_focused(css("#game"))

  type_keys(tab, "<<<")
  switch_locks(tab)
  expect gauges(tab) == "5/39 0/3 0/3 4/5 0" and caption(tab) == "Duckling Cut with locks"
  expect advice(tab) == "No new word fits from here. Press Backspace."
}

test "the advice says why locks stay off until the next key, even to a boat that's stuck" {
  set_time_limit(120s)
  (keys, next_key) = each(("summer", " "), ("summer b", "<"))
  tab = open_game()
  type_keys(tab, keys)
  switch_locks(tab)
  expect advice(tab).starts_with("Locks stay off: ")
  type_keys(tab, next_key)
  expect advice(tab).ends_with(" words fit. Make letter 5 deep for a coin.")
}

test "an uncharted tunnel is dug afresh, even from an uncharted one" {
  set_time_limit(120s)
  tab = open_game(address: "/?tunnel=7")
  type_keys(tab, "so ")
  expect caption(tab) == "Uncharted no. 7"
  pick(tab, "An uncharted tunnel", flip_locks: true)
  expect gauges(tab).starts_with("0/") and caption(tab).ends_with(" with locks")
}

// The names under "Off the canal" in the open list, and those of any marked tunnels.
fn entries(tab: BrowserTab) -> (List<Text>, List<Text>) {
  (tab.texts(css("h3 + .tunnels b")), tab.texts(css(".tunnels [aria-current] b")))
}

const usual_entries: List<Text> = ["Today’s tunnel", "An uncharted tunnel"]

test "an uncharted tunnel is in the list while it's open, and can be switched on the way" {
  set_time_limit(240s)
  tab = open_game(address: "/?tunnel=1&locks=on")
  type_keys(tab, "brave sailors ")
  expect gauges(tab).starts_with("12/74 ") and gauges(tab).ends_with(" 58")
  before = gauges(tab)
  tab.click("Tunnels")
  expect entries(tab)
    == (["Today’s tunnel", "Uncharted no. 1", "An uncharted tunnel"], ["Uncharted no. 1"])
  tab.click("Close")
  switch_locks(tab)
  expect gauges(tab) == before
  expect caption(tab) == "Uncharted no. 1" and tab.address() == "/?tunnel=1"

  type_keys(tab, "argued under mighty ruins although young geese danced near empty lagoons ")
  expect tab.is_visible("Daylight! You scored 480.") and tab.count(css(".earned")) == 3
  tab.click("Tunnels")
  expect tab.texts(css("[aria-current] small")) == ["★★★ Best 480"]
  expect tab.count(css("[aria-current] rect")) == 74
  tab.click("Locks")
  expect tab.texts(css("[aria-current] small")) == ["☆☆☆"]
  expect tab.count(css("[aria-current] .gate")) > 0
  tab.click(entry("Uncharted no. 1"))
  expect gauges(tab).starts_with("0/74 ") and caption(tab) == "Uncharted no. 1 with locks"

  pick(tab, "1. Duckling Cut")
  tab.click("Tunnels")
  expect entries(tab) == (usual_entries, ["1. Duckling Cut"])
}

test "locks stay off past an unopened gate in an uncharted tunnel too" {
  set_time_limit(120s)
  tab = open_game(address: "/?tunnel=1")
  type_keys(tab, "anniversaries ")
  switch_locks(tab)
  expect gauges(tab).starts_with("13/74 ") and gauges(tab).ends_with(" 91")
  expect caption(tab) == "Uncharted no. 1" and tab.address() == "/?tunnel=1"
  expect advice(tab)
    == "Locks stay off: the gate at length 9 needs a tall letter. Back up to length 8, and switch again."
}

// This is 23:59 UTC on 2027-01-08.
const near_midnight = 1_799_452_740_000

test "today's tunnel stays in the list after midnight"
    with Clock = FakeClock { ms: near_midnight } {
  set_time_limit(120s)
  tab = open_game()
  pick(tab, "Today’s tunnel")
  type_keys(tab, "so ")
  tab.click("Tunnels")
  expect entries(tab) == (usual_entries, ["Today’s tunnel"])
  tab.click("Close")

  wait(61s)
  tab.click("Tunnels")
  day = "Daily tunnel 2027-01-08"
  expect entries(tab) == (["Today’s tunnel", day, "An uncharted tunnel"], [day])
  tab.click("Close")
  switch_locks(tab)
  expect gauges(tab).starts_with("2/69 ") and gauges(tab).ends_with(" 3")
  expect tab.address() == "/?tunnel=2027-01-08&locks=on"
}

// A test's clock starts on 2027-03-01.
test "any kind of tunnel is marked once, and picking it with either setting keeps the voyage" {
  set_time_limit(240s)
  id = each("dark", "99999", "2027-02-28", "2027-03-01", "2027-03-02", "0000-01-01")
  tab = open_game(address: "/?tunnel={id}")
  type_keys(tab, "so a")
  shown = tab.screen()
  tab.click("Tunnels")
  expect tab.count(marked_entry()) == 1
  tab.click(marked_entry())
  expect tab.screen() == shown
  switch_locks(tab)
  expect gauges(tab).starts_with("3/") and tab.address() == "/?tunnel={id}&locks=on"
  switch_locks(tab)
  expect tab.screen() == shown
}
