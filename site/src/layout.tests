import test_tabs { css, wait }
import ./player { open_by_touch, open_game, type_keys }

with test_tabs

test "the whole game fits a phone or a short laptop, even after the window shrinks" {
  (width, height) = each((360, 700), (1366, 630))
  tab = open_game()
  wait(1s)
  tab.resize(width, height)
  type_keys(tab, "a i so on we us am")
  space = tab.bounding_box("Space")
  expect space.y + space.height <= F64(height)
  expect not tab.overflows_horizontally(css("html"))
}

test "on a phone, the title is clear of the Tunnels button" {
  tab = open_by_touch(address: "/?tunnel=2027-01-08")
  tab.resize(360, 700)
  expect not tab.bounding_box(css("h1")).overlaps(tab.bounding_box("Tunnels"))
  expect not tab.overflows_horizontally(css("h1"))
}

test "at any width, each part of the header has its own room" {
  set_time_limit(120s)
  locks = each("", "&locks=on")
  tab = if each(true, false) {
    open_by_touch(address: "/?tunnel=2027-01-08{locks}")
  } else {
    open_game(address: "/?tunnel=duckling{locks}")
  }

  parts = css("#game > header :is(h1, p, button, .gauges div)")
  for width in [320, 360, 390, 430, 600, 768, 960, 961, 1280] {
    tab.resize(width, 800)
    expect not tab.overflows_horizontally(parts) and not tab.overflows_horizontally(css("html"))
    boxes = tab.bounding_boxes(parts)
    for i, box in boxes { expect not boxes[..i].any(other => other.overlaps(box)) }
  }
}
