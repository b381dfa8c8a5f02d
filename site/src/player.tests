// What page tests do with a tab, and read back from it.
//
// Most of them sail Duckling Cut, which is sketched here. # is rock, L is a lantern and C is a
// coin. With locks, ^ is a tall gate and v is a deep one. Lengths count from 1, as the gauge does.
//
//     length  1        10        20        30       39
//     roof    #.#L..#####.##......##..L.....L........
//     bed     ....###.##C####C#....##.......#######C#
//     gates        ^         v        ^        ^
//     words   alittlegreyduckpaddlesunderthelowbridge
import test_tabs { BrowserTab, css, open_blank_tab, open_tab, wait }

// Two ways through Duckling Cut. The second misses one lantern and one coin.
pub const diggers_words = "a little grey duck paddles under the low bridge "
pub const own_words = "sailors swap swamp canoe is slow or never moves "

// These stop four columns short of the end, with a better score than `own_words`.
pub const unfinished_words = "anniversaries accessories commissions "

// Duckling Cut's two addresses.
pub const plain_address = "/?tunnel=duckling"
pub const locks_address = "/?tunnel=duckling&locks=on"

// Few frames are drawn, which keeps the tests quick.
pub fn open_game(address: Str = "/") -> BrowserTab {
  tab = open_tab(address)
  tab.set_frame_rate(2)
  tab
}

// Buttons are larger on a touch screen.
pub fn open_by_touch(address: Str = "/") -> BrowserTab {
  tab = open_blank_tab()
  tab.add_touch_screen()
  tab.visit(address)
  tab.set_frame_rate(2)
  tab
}

pub const small_phones = [(800, 380), (667, 320), (375, 550), (390, 664)]

// Presses these keys in turn, where < is Backspace.
pub fn type_keys(tab: BrowserTab, keys: Str) {
  for key in keys.chars {
    tab.press(match key {
      ' ' => "space"
      '<' => "backspace"
      else => "{key}"
    })
  }
}

// Holds a key down through four repeats. A real one waits about half a second before the first.
pub fn hold(tab: BrowserTab, key: Str, between_repeats: Duration = 30ms) {
  tab.key_down(key)
  wait(500ms)
  for _ in 0..4 {
    tab.key_repeat(key)
    wait(between_repeats)
  }

  tab.key_up(key)
}

// A key on the screen, where < is Backspace and ? is Hint.
pub fn screen_key(key: Char) -> Text {
  match key {
    ' ' => "Space"
    '<' => "Backspace"
    '?' => css(".key", showing: "Hint")
    else => "{key}"
  }
}

pub fn tap_out(tab: BrowserTab, keys: Str) {
  for key in keys.chars { tab.tap(screen_key(key)) }
}

// An entry in the list of tunnels.
pub fn entry(name: Str) -> Text { css(".tunnels b", text: name) }

// The entry that's marked as the open tunnel.
pub fn marked_entry() -> Text { css("[aria-current]") }

pub fn pick(tab: BrowserTab, name: Str, flip_locks: Bool = false) {
  pick_from_list(tab, entry(name), flip_locks)
}

// Picks the open tunnel with the other setting of Locks.
pub fn switch_locks(tab: BrowserTab) { pick_from_list(tab, marked_entry(), true) }

fn pick_from_list(tab: BrowserTab, target: Str, flip_locks: Bool) {
  tab.click("Tunnels")
  if flip_locks { tab.click("Locks") }
  tab.click(target)
}

// The form in which browsers have stored bests, given each one's id, score and stars. It's spelled
// out by hand, so that the tests fail if the page reads or writes another.
pub fn bests_json(bests: [(Text, Int, Int)]) -> Text {
  fields = bests.map(((id, score, stars)) => "\"{id}\":\{\"score\":{score},\"stars\":{stars}}")
  `{"bests":{` + fields.join(",") + `}}`
}

// Replaces the bests in local storage, as another tab would.
pub fn store_bests(tab: BrowserTab, bests: [(Text, Int, Int)]) {
  tab.store(:local, "records", bests_json(bests))
}

pub fn stored_bests(tab: BrowserTab) -> Text? { tab.stored(:local, "records") }

pub fn is_dialog_open(tab: BrowserTab) -> Bool { tab.count(css("dialog")) > 0 }

pub fn undimmed_keys(tab: BrowserTab) -> Text {
  tab.texts(css(".key[data-shape]:not(.blocked)")).sorted().join("")
}

// Lengths, lanterns, coins, hull and score.
pub fn gauges(tab: BrowserTab) -> Text { tab.texts(css(".gauges dd")).join(" ") }

// The tunnel's name, and its best if it has one.
pub fn caption(tab: BrowserTab) -> Text { tab.texts(css("hgroup p")).join(" ") }

pub fn logbook(tab: BrowserTab) -> List<Text> { tab.texts(css(".logbook li")) }

pub fn advice(tab: BrowserTab) -> Text { tab.texts(css(".advice")).join("") }
