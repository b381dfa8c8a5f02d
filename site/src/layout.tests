import test_tabs { css, wait }
import ./player { open_game, type_keys }

with test_tabs

test "the whole game fits a phone or a short laptop, even after the window shrinks" {
  (width, height) = each((360, 700), (1366, 630))
  tab = open_game()
  wait(1s)
  tab.resize(width, height)
  type_keys(tab, "a i so on we us am")
  space = tab.bounding_box("Space")
  expect space.y + space.height <= F64(height)
  expect not tab.overflows_horizontally(css("html"))
}
