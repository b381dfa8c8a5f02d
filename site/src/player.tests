// What page tests do with a tab, and read back from it.
import test_tabs { BrowserTab, css, open_blank_tab, open_tab, wait }

// Two ways through the first tunnel. The second misses one lantern and one coin.
pub const diggers_words = "a little grey duck paddles under the low bridge "
pub const own_words = "sailors swap swamp canoe is slow or never moves "

// These stop four columns short of the end, with a better score than `own_words`.
pub const unfinished_words = "anniversaries accessories commissions "

pub const with_locks = "/?tunnel=duckling&locks=on"

// Few frames are drawn, which keeps the tests quick.
pub fn open_game(address: Str = "/") -> BrowserTab {
  tab = open_tab(address)
  tab.set_frame_rate(2)
  tab
}

// Buttons are larger on a touch screen.
pub fn open_by_touch(address: Str = "/") -> BrowserTab {
  tab = open_blank_tab()
  tab.add_touch_screen()
  tab.visit(address)
  tab.set_frame_rate(2)
  tab
}

pub const small_phones = [(800, 380), (667, 320), (375, 550), (390, 664)]

// Presses these keys in turn, where < is Backspace.
pub fn type_keys(tab: BrowserTab, keys: Str) {
  for key in keys.chars {
    tab.press(match key {
      ' ' => "space"
      '<' => "backspace"
      else => "{key}"
    })
  }
}

// Holds a key down through four repeats. A real one waits about half a second before the first.
pub fn hold(tab: BrowserTab, key: Str, between_repeats: Duration = 30ms) {
  tab.key_down(key)
  wait(500ms)
  for _ in 0..4 {
    tab.key_repeat(key)
    wait(between_repeats)
  }

  tab.key_up(key)
}

// A key on the screen, where < is Backspace and ? is Hint.
pub fn screen_key(key: Char) -> Text {
  match key {
    ' ' => "Space"
    '<' => "Backspace"
    '?' => css(".key", showing: "Hint")
    else => "{key}"
  }
}

pub fn tap_out(tab: BrowserTab, keys: Str) {
  for key in keys.chars { tab.tap(screen_key(key)) }
}

// Opens Tunnels, flips Locks, and picks the tunnel that's marked as open.
pub fn switch_locks(tab: BrowserTab) {
  tab.click("Tunnels")
  tab.click("Locks")
  tab.click(css(".tunnels [aria-current]"))
}

pub fn undimmed_keys(tab: BrowserTab) -> Text {
  tab.texts(css(".key[data-shape]:not(.blocked)")).sorted().join("")
}

// Lengths, lanterns, coins, hull and score.
pub fn gauges(tab: BrowserTab) -> Text { tab.texts(css(".gauges dd")).join(" ") }

// The tunnel's name, and its best if it has one.
pub fn caption(tab: BrowserTab) -> Text { tab.texts(css("hgroup p")).join(" ") }

pub fn logbook(tab: BrowserTab) -> List<Text> { tab.texts(css(".logbook li")) }

pub fn advice(tab: BrowserTab) -> Text { tab.texts(css(".advice")).join("") }
