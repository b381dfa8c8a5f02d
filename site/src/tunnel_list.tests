// The entries in the list of tunnels, and what picking one does.
import clock { FakeClock }
import test_tabs { BrowserTab, css, open_blank_tab, wait }
import ./player {
  caption, diggers_words, entry, gauges, is_dialog_open, locks_address, logbook, marked_entry,
  open_game, pick, switch_locks, type_keys,
}

with test_tabs

test "picking a tunnel in the middle of a word starts afresh, and gives the keys back" {
  tab = open_game()
  type_keys(tab, "sail op")
  pick(tab, "3. Heron’s Gap")
  expect tab.address() == "/?tunnel=heron" and gauges(tab) == "0/47 0/3 0/4 5/5 0"
  type_keys(tab, " one ")
  expect logbook(tab) == ["one +6"]
}

test "picking the tunnel that you're in only closes the list" {
  tab = open_game()
  type_keys(tab, "a little gr")
  pick(tab, "1. Duckling Cut")
  expect gauges(tab) == "9/39 1/3 0/3 5/5 37" and not is_dialog_open(tab)
  type_keys(tab, "ey ")
  expect gauges(tab) == "11/39 1/3 1/3 5/5 72"
}

test "picking the open tunnel keeps all of an unfinished voyage, and gives the keys back" {
  set_time_limit(120s)
  name = each("1. Duckling Cut", "Today’s tunnel")
  tab = open_game(address: "/?tunnel=salt")
  pick(tab, name)

  // In turn, these leave a hint at the entrance, a finished word, a refusal and a stuck boat.
  for keys in ["?", "so ", "zz ", "bgbg"] {
    type_keys(tab, keys)
    shown = tab.screen()
    pick(tab, name)
    expect tab.screen() == shown and tab.is_focused(css("#game"))
  }

  expect gauges(tab).contains(" 4/5 ")
}

test "picking the open tunnel starts afresh after an arrival or a wreck" {
  set_time_limit(120s)
  tab = open_game()
  type_keys(tab, each(diggers_words, "so b<b<b<b<b"))
  pick(tab, "1. Duckling Cut")
  expect gauges(tab) == "0/39 0/3 0/3 5/5 0"
}

test "a tunnel off the canal opens as the switch is set" {
  set_time_limit(120s)
  (button, has_locks) = (each("Today’s tunnel", "An uncharted tunnel"), each(false, true))
  tab = open_game(address: if has_locks { "/" } else { locks_address })
  pick(tab, button, flip_locks: true)
  expect caption(tab).ends_with(" with locks") == has_locks
  expect tab.address().ends_with("&locks=on") == has_locks
}

test "the open tunnel is marked with either setting, and picking another starts afresh" {
  set_time_limit(120s)
  tab = open_game()
  type_keys(tab, "so ")
  tab.click("Tunnels")
  tab.click("Locks")
  expect tab.texts(css("[aria-current] b")) == ["1. Duckling Cut"]
  tab.click("Close")
  expect gauges(tab) == "2/39 0/3 0/3 5/5 3" and caption(tab) == "Duckling Cut"
  pick(tab, "2. Miller’s Arch", flip_locks: true)
  expect gauges(tab) == "0/39 0/3 0/3 5/5 0" and caption(tab) == "Miller’s Arch with locks"
}

test "an uncharted tunnel is dug afresh, even from an uncharted one" {
  set_time_limit(120s)
  tab = open_game(address: "/?tunnel=7")
  type_keys(tab, "so ")
  expect caption(tab) == "Uncharted no. 7"
  pick(tab, "An uncharted tunnel", flip_locks: true)
  expect gauges(tab).starts_with("0/") and caption(tab).ends_with(" with locks")
}

fn linked_id(tab: BrowserTab) -> Text { tab.address().replace("/?tunnel=", "") }

test "each uncharted tunnel is drawn afresh, but starting over keeps it" {
  set_time_limit(120s)
  tab = open_game()
  var ids = Set<Text>()
  for _ in 0..3 {
    pick(tab, "An uncharted tunnel")
    id = linked_id(tab)
    tab.click("Start over")
    expect linked_id(tab) == id and tab.is_visible("Uncharted no. {id}")
    ids.add(id)
  }

  expect ids.size == 3
}

test "today's tunnel goes by the player's own date" {
  // A test's clock starts at 09:00 UTC on 2027-03-01.
  (zone, date) = each(("Europe/London", "2027-03-01"), ("Pacific/Honolulu", "2027-02-28"))
  tab = open_blank_tab()
  tab.set_time_zone(zone)
  tab.visit("/")
  pick(tab, "Today’s tunnel")
  expect linked_id(tab) == date
}

// The names under "Off the canal" in the open list, and those of any marked tunnels.
fn entries(tab: BrowserTab) -> (List<Text>, List<Text>) {
  (tab.texts(css("h3 + .tunnels b")), tab.texts(css(".tunnels [aria-current] b")))
}

const usual_entries: List<Text> = ["Today’s tunnel", "An uncharted tunnel"]

test "an uncharted tunnel is in the list while it's open, and can be switched on the way" {
  set_time_limit(240s)
  tab = open_game(address: "/?tunnel=1&locks=on")
  type_keys(tab, "brave sailors ")
  expect gauges(tab).starts_with("12/74 ") and gauges(tab).ends_with(" 58")
  before = gauges(tab)
  tab.click("Tunnels")
  expect entries(tab)
    == (["Today’s tunnel", "Uncharted no. 1", "An uncharted tunnel"], ["Uncharted no. 1"])
  tab.click("Close")
  switch_locks(tab)
  expect gauges(tab) == before
  expect caption(tab) == "Uncharted no. 1" and tab.address() == "/?tunnel=1"

  type_keys(tab, "argued under mighty ruins although young geese danced near empty lagoons ")
  expect tab.is_visible("Daylight! You scored 480.") and tab.count(css(".earned")) == 3
  tab.click("Tunnels")
  expect tab.texts(css("[aria-current] small")) == ["★★★ Best 480"]
  expect tab.count(css("[aria-current] rect")) == 74
  tab.click("Locks")
  expect tab.texts(css("[aria-current] small")) == ["☆☆☆"]
  expect tab.count(css("[aria-current] .gate")) > 0
  tab.click(entry("Uncharted no. 1"))
  expect gauges(tab).starts_with("0/74 ") and caption(tab) == "Uncharted no. 1 with locks"

  pick(tab, "1. Duckling Cut")
  tab.click("Tunnels")
  expect entries(tab) == (usual_entries, ["1. Duckling Cut"])
}

// This is 23:59 UTC on 2027-01-08.
const near_midnight = 1_799_452_740_000

test "today's tunnel stays in the list after midnight"
    with Clock = FakeClock { ms: near_midnight } {
  set_time_limit(120s)
  tab = open_game()
  pick(tab, "Today’s tunnel")
  type_keys(tab, "so ")
  tab.click("Tunnels")
  expect entries(tab) == (usual_entries, ["Today’s tunnel"])
  tab.click("Close")

  wait(61s)
  tab.click("Tunnels")
  day = "Daily tunnel 2027-01-08"
  expect entries(tab) == (["Today’s tunnel", day, "An uncharted tunnel"], [day])
  tab.click("Close")
  switch_locks(tab)
  expect gauges(tab).starts_with("2/69 ") and gauges(tab).ends_with(" 3")
  expect tab.address() == "/?tunnel=2027-01-08&locks=on"
}

// A test's clock starts on 2027-03-01.
test "any kind of tunnel is marked once, and picking it with either setting keeps the voyage" {
  set_time_limit(240s)
  id = each("dark", "99999", "2027-02-28", "2027-03-01", "2027-03-02", "0000-01-01")
  tab = open_game(address: "/?tunnel={id}")
  type_keys(tab, "so a")
  shown = tab.screen()
  tab.click("Tunnels")
  expect tab.count(marked_entry()) == 1
  tab.click(marked_entry())
  expect tab.screen() == shown
  switch_locks(tab)
  expect gauges(tab).starts_with("3/") and tab.address() == "/?tunnel={id}&locks=on"
  switch_locks(tab)
  expect tab.screen() == shown
}
