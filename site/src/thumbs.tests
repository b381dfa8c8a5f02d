// Typing on the screen's keyboard with more than one finger.
import test_tabs { BrowserTab, css, wait }
import ./player {
  caption, diggers_words, gauges, logbook, open_by_touch, screen_key, tap_out, type_keys,
}

with test_tabs

fn open_phone(width: Int = 390, height: Int = 750) -> BrowserTab {
  tab = open_by_touch()
  tab.resize(width, height)
  tab
}

// Each finger has its own spot, so that two can be on one key.
fn touch(tab: BrowserTab, key: Char, finger: Int) {
  tab.finger_down(screen_key(key), 4.0 * F64(finger), 15.0, finger: finger)
}

test "two taps that overlap both count, whichever lifts first, and with a finger on the canvas" {
  set_time_limit(240s)
  (width, height) = each((390, 750), (740, 360))
  (lifts, rests) = (each([2, 3], [3, 2]), each(false, true))
  tab = open_phone(width: width, height: height)
  if rests { tab.finger_down(css("canvas"), 60.0, 60.0, finger: 9) }
  tap_out(tab, "a l")
  touch(tab, 'i', 2)
  touch(tab, 't', 3)
  for finger in lifts { tab.finger_up(finger: finger) }
  tap_out(tab, "tle")
  expect gauges(tab) == "7/39 1/3 0/3 5/5 16"
}

test "a whole voyage of overlapping taps arrives, and a long last press leaves the ending alone" {
  set_time_limit(240s)
  tab = open_phone()
  for i, key in diggers_words.trim().bytes {
    touch(tab, Char(key), 1 + i % 2)
    if i > 0 { tab.finger_up(finger: 2 - i % 2) }
  }

  tab.finger_up()
  touch(tab, ' ', 1)
  wait(2s)
  tab.finger_up()
  wait(1s)
  expect tab.is_visible("Daylight! You scored 238.") and tab.count(css(".earned")) == 3
  expect caption(tab) == "Duckling Cut ★★★ Best 238" and tab.copied() is none
}

// Every way that so many fingers can land in turn and lift. A finger's number comes twice, for its
// landing and its lifting.
fn overlaps(fingers: Int) -> List<List<Int>> {
  if fingers == 0 { return [[]] }
  var all = List<List<Int>>()
  for later in overlaps(fingers - 1) {
    rest = later.map(finger => finger + 1)
    for lift in 0..=rest.size { all.push([1] + rest[..lift] + [1] + rest[lift..]) }
  }

  all
}

test "however three taps overlap, and wherever a finger rests, they sail as the real keys do" {
  set_time_limit(480s)
  (phone, typist) = (open_phone(), open_phone())
  rest = each(none, some(("canvas", 0.0)), some(("canvas", 40.0)), some((".advice", 0.0)))
  if rest is some((place, drift)) {
    phone.finger_down(css(place), 20.0, 20.0, finger: 9)
    phone.finger_move(css(place), 20.0, 20.0 + drift, finger: 9)
  }

  keys = "ab<c< little g?grey duck <s< paddles <<s un?u".bytes.chunks(3).list()
  expect keys.size == 15 and overlaps(3).size == 15
  for i, moves in overlaps(3) {
    for at, finger in moves {
      if moves[..at].has(finger) {
        phone.finger_up(finger: finger)
      } else {
        touch(phone, Char(keys[i][finger - 1]), finger)
        type_keys(typist, "{Char(keys[i][finger - 1])}")
      }
    }

    expect phone.screen() == typist.screen()
  }

  expect gauges(phone) == "23/39 1/3 2/3 5/5 135" and phone.is_visible("Hint (1)")
}

test "a finger that rests on a key counts once, and holds up no taps after it" {
  set_time_limit(120s)
  tab = open_phone()
  touch(tab, 's', 2)
  tap_out(tab, "ai")
  wait(300ms)
  expect gauges(tab) == "3/39 0/3 0/3 5/5 0"
  tap_out(tab, "l ")
  expect logbook(tab) == ["sail +10"]
  tab.finger_up(finger: 2)
  expect gauges(tab) == "4/39 1/3 0/3 5/5 25"
}

test "a click or a real key counts once, after the fingers that landed before it" {
  set_time_limit(120s)
  tab = open_phone()
  touch(tab, 's', 1)
  match each("mouse", "screen reader", "real key") {
    "mouse" => tab.click("o")
    "screen reader" => tab.fire_event("o", "click")
    else => tab.press("o")
  }

  tab.finger_up()
  tap_out(tab, " ")
  expect logbook(tab) == ["so +3"] and gauges(tab) == "2/39 0/3 0/3 5/5 3"
}

test "a held key's repeat counts the fingers that landed before it, unless it's Esc" {
  set_time_limit(120s)
  (key, lengths) = each(("backspace", "0/39"), ("a", "2/39"), ("escape", "0/39"))
  tab = open_phone()
  tab.key_down(key)
  touch(tab, 's', 1)
  tab.key_repeat(key)
  expect gauges(tab).starts_with(lengths)
  tab.finger_up()
  expect gauges(tab).starts_with(if key == "escape" { "1/39" } else { lengths })
}

test "a long press counts once, and so does a tap that slips a little" {
  set_time_limit(120s)
  tab = open_phone()
  touch(tab, 's', 1)
  wait(2s)
  tab.finger_up()
  touch(tab, 'o', 1)
  touch(tab, ' ', 2)
  tab.finger_move("o", 14.0, 20.0)
  tab.finger_up()
  tab.finger_up(finger: 2)
  expect logbook(tab) == ["so +3"] and gauges(tab) == "2/39 0/3 0/3 5/5 3"
}

// This screen is too short for the page, which has to be scrolled to its keys.
fn open_scrolled() -> BrowserTab {
  tab = open_phone(width: 512, height: 300)
  tap_out(tab, " ")
  expect page_top(tab) < 0.0
  tab
}

fn page_top(tab: BrowserTab) -> F64 { tab.bounding_box(css("#game")).y }

test "a swipe from a key scrolls the page and types nothing, but a tap beside it counts" {
  set_time_limit(120s)
  tab = open_scrolled()
  (top, tapped) = (page_top(tab), each("", "i"))
  touch(tab, 's', 2)
  tap_out(tab, tapped)
  tab.finger_move("s", 8.0, 15.0 + each(25.0, 80.0), finger: 2)
  tab.finger_up(finger: 2)
  wait(1s)
  expect page_top(tab) > top and gauges(tab) == "{tapped.size}/39 0/3 0/3 5/5 0"
}

test "a finger whose key has counted no longer scrolls the page" {
  set_time_limit(120s)
  tab = open_scrolled()
  touch(tab, 's', 2)
  tap_out(tab, "o")
  wait(1s)
  top = page_top(tab)
  tab.finger_move("s", 8.0, 95.0, finger: 2)
  tab.finger_up(finger: 2)
  expect page_top(tab) == top and gauges(tab) == "2/39 0/3 0/3 5/5 0"
}

test "a pinch or an interrupted touch types nothing, and the keys work afterward" {
  set_time_limit(120s)
  tab = open_phone()
  touch(tab, 'a', 1)
  touch(tab, 'c', 2)
  if each(true, false) {
    tab.finger_move("c", 200.0, 15.0, finger: 2)
    for finger in [1, 2] { tab.finger_up(finger: finger) }
  } else {
    tab.cancel_touch()
  }

  tap_out(tab, "so ")
  expect logbook(tab) == ["so +3"] and gauges(tab) == "2/39 0/3 0/3 5/5 3"
}

test "a finger that's down when the boat sinks types nothing in the next voyage" {
  set_time_limit(120s)
  tab = open_phone()
  tap_out(tab, "b<b<b<b<")
  touch(tab, 'b', 1)
  touch(tab, 'a', 2)
  tab.finger_up()
  wait(1s)
  tab.finger_up(finger: 2)
  tab.tap("Try again")
  tap_out(tab, "so ")
  expect logbook(tab) == ["so +3"] and gauges(tab) == "2/39 0/3 0/3 5/5 3"
}
