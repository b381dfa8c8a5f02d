// Typing on the screen's keyboard with more than one finger. app.tests has a sketch of the tunnel.
import test_tabs { BrowserTab, css, wait }
import ./player { caption, diggers_words, gauges, open_by_touch, screen_key, tap_out }

with test_tabs

fn open_phone(width: Int = 390, height: Int = 750) -> BrowserTab {
  tab = open_by_touch()
  tab.resize(width, height)
  tab
}

// Each finger has its own spot, so that two can be on one key.
fn touch(tab: BrowserTab, key: Char, finger: Int) {
  tab.finger_down(screen_key(key), 4.0 * F64(finger), 15.0, finger: finger)
}

test "two taps that overlap both count, whichever lifts first, and with a finger on the canvas" {
  set_time_limit(240s)
  (width, height) = each((390, 750), (740, 360))
  (lifts, rests) = (each([2, 3], [3, 2]), each(false, true))
  tab = open_phone(width: width, height: height)
  if rests { tab.finger_down(css("canvas"), 60.0, 60.0, finger: 9) }
  tap_out(tab, "a l")
  touch(tab, 'i', 2)
  touch(tab, 't', 3)
  for finger in lifts { tab.finger_up(finger: finger) }
  tap_out(tab, "tle")
  expect gauges(tab) == "7/39 1/3 0/3 5/5 16"
}

test "a whole voyage of overlapping taps arrives, and a long last press leaves the ending alone" {
  set_time_limit(240s)
  tab = open_phone()
  for i, key in diggers_words.trim().bytes {
    touch(tab, Char(key), 1 + i % 2)
    if i > 0 { tab.finger_up(finger: 2 - i % 2) }
  }

  tab.finger_up()
  touch(tab, ' ', 1)
  wait(2s)
  tab.finger_up()
  wait(1s)
  expect tab.is_visible("Daylight! You scored 238.") and tab.count(css(".earned")) == 3
  expect caption(tab) == "Duckling Cut ★★★ Best 238" and tab.copied() is none
}
