// A player sees the tunnel and every key at the same time. canvas.tests reads the tunnel back.
import test_tabs { BoundingBox, BrowserTab, css }
import ./player {
  advice, diggers_words, gauges, open_by_touch, small_phones, store_bests, tap_out, type_keys,
}

with test_tabs

const frame = "h1, hgroup p, .gauges div, .tools button, canvas"
const under_way = "{frame}, .hint, .advice, .key"
const at_ending = "{frame}, .awards li, .ending :is(h2, button)"

// Each of the parts is wholly on a screen of this size, and clear of the others.
fn expect_in_view(tab: BrowserTab, parts: Str, width: Int, height: Int) {
  boxes = tab.bounding_boxes(css(parts))
  for i, box in boxes {
    expect box.x >= 0.0 and box.x + box.width <= F64(width)
    expect box.y >= 0.0 and box.y + box.height <= F64(height)
    expect boxes[..i].filter(other => other.overlaps(box)) == []
  }

  expect not tab.overflows_horizontally(css("html, {parts}"))
  expect tab.count(css(".gauges div, .tools button, canvas")) == 10
}

test "a small phone shows the tunnel, the advice and every key, and a knock moves no key" {
  set_time_limit(120s)
  (width, height) = small_phones[each(0..small_phones.size)]
  tab = open_by_touch()
  tab.resize(width, height)
  keys = tab.bounding_boxes(css(".key"))
  expect keys.size == 29 and keys.all(key => key.width >= 30.0 and key.height >= 30.0)
  expect_in_view(tab, under_way, width, height)
  tap_out(tab, "a little gr")
  expect gauges(tab) == "9/39 1/3 0/3 5/5 37"
  tap_out(tab, "h")
  expect gauges(tab) == "9/39 1/3 0/3 4/5 37"
  expect advice(tab) == "Clonk! The h struck the roof. Press Backspace."
  expect_in_view(tab, under_way, width, height)
  expect tab.bounding_boxes(css(".key")) == keys
}

test "a small phone shows an arrival's stars, score, buttons and best" {
  set_time_limit(240s)
  (width, height) = small_phones[each(0..small_phones.size)]
  tab = open_by_touch()
  tab.resize(width, height)
  tap_out(tab, diggers_words)
  expect tab.count(css(".earned")) == 3 and tab.is_visible("Daylight! You scored 238.")
  expect tab.texts(css(".ending button")) == ["Sail it again", "Share", "Next tunnel"]
  expect tab.texts(css("hgroup p")) == ["Duckling Cut", "★★★ Best 238"]
  expect_in_view(tab, at_ending, width, height)
}

// Common phones either way up, and the sizes on both sides of each change of layout in style.css.
const other_screens = [
  (360, 500), (360, 680), (360, 681), (360, 700), (412, 780), (568, 320), (640, 320), (559, 496),
  (740, 300), (844, 390), (932, 430), (640, 497), (832, 680), (832, 681), (833, 560), (833, 561),
  (961, 496), (961, 497), (1024, 768),
]

// Returns where the keys are on each screen, if the voyage is under way.
fn expect_in_view_everywhere(tab: BrowserTab, parts: Str) -> List<BoundingBox> {
  var keys = List<BoundingBox>()
  for (width, height) in small_phones[..] + other_screens[..] {
    tab.resize(width, height)
    expect_in_view(tab, parts, width, height)
    expect tab.bounding_box(css("canvas")).height >= 120.0
    if parts == under_way { keys.append(tab.bounding_boxes(css(".key"))) }
  }

  keys
}

// No other tunnel has a longer name.
fn open_with_full_header(day: Str = "2027-01-07", has_locks: Bool = false) -> BrowserTab {
  (locks, id) = if has_locks { ("&locks=on", "locks/{day}") } else { ("", "{day}") }
  tab = open_by_touch(address: "/?tunnel={day}{locks}")
  store_bests(tab, [(id, 888, 3)])
  expect tab.is_visible("★★★ Best 888")
  tab
}

test "on any screen, a voyage is all in view, and no advice or hint moves a key" {
  set_time_limit(300s)
  tab = open_with_full_header()
  keys = expect_in_view_everywhere(tab, under_way)
  expect keys.all(key => key.width >= 30.0 and key.height >= 30.0)
  type_keys(tab, "quiet ducklings argued near narrow pillars ")
  expect expect_in_view_everywhere(tab, under_way) == keys

  // The advice quotes the whole draft, so this makes it run to several lines.
  type_keys(tab, "?" + "m".repeat(50))
  expect tab.count(css(".hint b")) == 3 and advice(tab).contains("m".repeat(50))
  expect expect_in_view_everywhere(tab, under_way) == keys
}

test "with locks too, a voyage is all in view on any screen, and no advice or hint moves a key" {
  set_time_limit(300s)
  tab = open_with_full_header(day: "2027-01-08", has_locks: true)
  expect advice(tab).starts_with("Type a word to set off.") and advice(tab).contains(", and letter")
  keys = expect_in_view_everywhere(tab, under_way)
  expect keys.all(key => key.width >= 30.0 and key.height >= 30.0)
  type_keys(tab, "?")
  expect expect_in_view_everywhere(tab, under_way) == keys
  type_keys(tab, "m".repeat(14))
  expect tab.count(css(".hint b")) == 3 and advice(tab).starts_with("Bump!")
  expect expect_in_view_everywhere(tab, under_way) == keys
}

test "on any screen, both endings are in view" {
  set_time_limit(480s)
  tab = open_with_full_header(has_locks: each(false, true))
  type_keys(tab, "quiet ducklings argued near narrow pillars before shy geese yawned amid ")
  type_keys(tab, each("rusty gates ", "bgbgbg<".repeat(12)))
  expect tab.count(css(".ending h2")) == 1
  _ = expect_in_view_everywhere(tab, at_ending)
}
