// What page tests do with a tab, and read back from it.
import test_tabs { BrowserTab, css }

// Presses these keys in turn, where < is Backspace.
pub fn type_keys(tab: BrowserTab, keys: Str) {
  for key in keys.chars {
    tab.press(match key {
      ' ' => "space"
      '<' => "backspace"
      else => "{key}"
    })
  }
}

// Lengths, lanterns, coins, hull and score.
pub fn gauges(tab: BrowserTab) -> Text { tab.texts(css(".gauges dd")).join(" ") }

pub fn logbook(tab: BrowserTab) -> List<Text> { tab.texts(css(".logbook li")) }

pub fn advice(tab: BrowserTab) -> Text { tab.texts(css(".advice")).join("") }
