// A player sees the tunnel and every key at the same time. canvas.tests reads the tunnel back.
import test_tabs { BrowserTab, css }
import ./player { advice, diggers_words, gauges, open_by_touch, small_phones }

with test_tabs

const frame = "h1, hgroup p, .gauges div, .tools button, canvas"
const under_way = "{frame}, .hint, .advice, .key"
const at_ending = "{frame}, .awards li, .ending :is(h2, button)"

fn tap_out(tab: BrowserTab, keys: Str) {
  for key in keys.chars {
    tab.tap(if key == ' ' { "Space" } else { "{key}" })
  }
}

// Each of the parts is wholly on a screen of this size, and clear of the others.
fn expect_in_view(tab: BrowserTab, parts: Str, width: Int, height: Int) {
  boxes = tab.bounding_boxes(css(parts))
  for i, box in boxes {
    expect box.x >= 0.0 and box.x + box.width <= F64(width)
    expect box.y >= 0.0 and box.y + box.height <= F64(height)
    expect boxes[..i].filter(other => other.overlaps(box)) == []
  }

  expect not tab.overflows_horizontally(css("html, {parts}"))
  expect tab.count(css(".gauges div, .tools button, canvas")) == 10
}

test "a small phone shows the tunnel, the advice and every key, and a knock moves no key" {
  set_time_limit(120s)
  (width, height) = small_phones[each(0..small_phones.size)]
  tab = open_by_touch()
  tab.resize(width, height)
  keys = tab.bounding_boxes(css(".key"))
  expect keys.size == 29 and keys.all(key => key.width >= 30.0 and key.height >= 30.0)
  expect_in_view(tab, under_way, width, height)
  tap_out(tab, "a little gr")
  expect gauges(tab) == "9/39 1/3 0/3 5/5 37"
  tap_out(tab, "h")
  expect gauges(tab) == "9/39 1/3 0/3 4/5 37"
  expect advice(tab) == "Clonk! The h struck the roof. Press Backspace."
  expect_in_view(tab, under_way, width, height)
  expect tab.bounding_boxes(css(".key")) == keys
}

test "a small phone shows an arrival's stars, score, buttons and best" {
  set_time_limit(240s)
  (width, height) = small_phones[each(0..small_phones.size)]
  tab = open_by_touch()
  tab.resize(width, height)
  tap_out(tab, diggers_words)
  expect tab.count(css(".earned")) == 3 and tab.is_visible("Daylight! You scored 238.")
  expect tab.texts(css(".ending button")) == ["Sail it again", "Share", "Next tunnel"]
  expect tab.texts(css("hgroup p")) == ["Duckling Cut", "★★★ Best 238"]
  expect_in_view(tab, at_ending, width, height)
}
