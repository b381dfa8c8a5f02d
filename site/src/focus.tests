// Whether a key goes to the voyage, or to a button or a dialog.
import test_tabs { BrowserTab, css, wait }
import ./player { gauges, logbook, open_game, type_keys }

with test_tabs

fn is_dialog_open(tab: BrowserTab) -> Bool { tab.count(css("dialog")) > 0 }

// Presses Tab until the button has the focus.
fn tab_to(tab: BrowserTab, button: Str) {
  for _ in 0..8 {
    if not tab.is_focused(button) { tab.press("tab") }
  }

  expect tab.is_focused(button)
}

test "Enter finishes a word after a click in the header, but presses a button reached by Tab" {
  set_time_limit(120s)
  tab = open_game()
  type_keys(tab, "so")
  tab.click("How to play")
  tab.press("escape")
  tab.press("enter")
  expect logbook(tab) == ["so +3"] and not is_dialog_open(tab)

  type_keys(tab, "me")
  tab.click("Sound")
  tab.press("enter")
  expect gauges(tab) == "4/39 0/3 0/3 5/5 6" and tab.attribute("Sound", "aria-pressed") == "false"

  type_keys(tab, "on")
  tab_to(tab, "How to play")
  tab.press("enter")
  expect is_dialog_open(tab) and gauges(tab) == "6/39 0/3 0/3 5/5 6"
}
