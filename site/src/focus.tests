// Whether a key goes to the voyage, or to a button or a dialog.
import test_tabs { BrowserTab, css, role, wait }
import ./player {
  caption, diggers_words, gauges, hold, is_dialog_open, logbook, open_game, plain_address,
  type_keys,
}

with test_tabs

// Presses Tab until the button has the focus.
fn tab_to(tab: BrowserTab, button: Str) {
  for _ in 0..8 {
    if not tab.is_focused(role(:button, button)) { tab.press("tab") }
  }

  expect tab.is_focused(role(:button, button))
}

test "Enter finishes a word after a click in the header, but presses a button reached by Tab" {
  set_time_limit(120s)
  tab = open_game()
  type_keys(tab, "so")
  tab.click("How to play")
  tab.press("escape")
  tab.press("enter")
  expect logbook(tab) == ["so +3"] and not is_dialog_open(tab)

  type_keys(tab, "me")
  tab.click("Sound")
  tab.press("enter")
  expect gauges(tab) == "4/39 0/3 0/3 5/5 6" and tab.attribute("Sound", "aria-pressed") == "false"

  type_keys(tab, "on")
  tab_to(tab, "How to play")
  tab.press("enter")
  expect is_dialog_open(tab) and gauges(tab) == "6/39 0/3 0/3 5/5 6"
}

fn use_button(tab: BrowserTab, button: Str, is_tap: Bool) {
  if is_tap { tab.tap(role(:button, button)) } else { tab.click(role(:button, button)) }
}

fn close_dialog(tab: BrowserTab, way: Str) {
  if way == "escape" { tab.press("escape") } else { tab.click(way) }
}

fn names_of(tab: BrowserTab, buttons: Str) -> List<Text> {
  List.filled_by(tab.count(css(buttons)), i => tab.name_of(css("{buttons}:nth-of-type({i + 1})")))
}

test "after any button in the header is clicked or tapped, Enter and Space are the voyage's" {
  set_time_limit(240s)
  (is_tap, way, key) =
    each((false, "escape", "enter"), (true, "Close", "enter"), (false, "Close", "space"))
  was_tabbed = each(false, true)
  tab = open_game(address: plain_address)
  for button in names_of(tab, "#game > header button") {
    type_keys(tab, "<<<so")
    if was_tabbed { tab_to(tab, "Sound") }
    use_button(tab, button, is_tap)
    if is_dialog_open(tab) { close_dialog(tab, way) }
    expect tab.is_focused(css("#game"))
    tab.press(key)
    expect logbook(tab).join("") == if button == "Start over" { "" } else { "so +3" }
  }
}

test "after a click on any button that leaves an ending up, Enter goes on" {
  set_time_limit(240s)
  tab = open_game()
  type_keys(tab, diggers_words)
  wait(1s)
  tab.click(each("Tunnels", "Sound", "How to play", "Share"))
  if is_dialog_open(tab) { tab.press("escape") }
  tab.press("enter")
  expect caption(tab) == "Miller’s Arch"
}

test "a button that's reached by Tab keeps the focus, and gets it back from its dialog" {
  set_time_limit(120s)
  (key, way) = each(("enter", "escape"), ("space", "Close"))
  tab = open_game()
  for button in ["Tunnels", "Sound", "How to play"] {
    tab_to(tab, button)
    tab.press(key)
    expect is_dialog_open(tab) == (button != "Sound")
    if is_dialog_open(tab) { close_dialog(tab, way) }
    expect tab.is_focused(role(:button, button)) and not is_dialog_open(tab)
  }

  expect tab.attribute(role(:button, "Sound"), "aria-pressed") == "false"
}

test "holding Esc to close a dialog keeps the word, and the next Esc drops it" {
  set_time_limit(120s)
  tab = open_game()
  type_keys(tab, "so me")
  tab.click(each("How to play", "Tunnels"))
  hold(tab, "escape")
  expect not is_dialog_open(tab) and gauges(tab) == "4/39 0/3 0/3 5/5 3"
  tab.press("escape")
  expect gauges(tab) == "2/39 0/3 0/3 5/5 3"
}

test "a key that's held to close any dialog does nothing more, to the voyage or the focus" {
  set_time_limit(240s)
  button = role(:button, each("How to play", "Tunnels"))
  (key, is_by_tab) = each(("escape", false), ("escape", true), ("enter", false), ("space", false))
  tab = open_game()

  // A repeat that got through could drop this word or finish it.
  type_keys(tab, "so me")
  shown = (gauges(tab), logbook(tab))
  if is_by_tab { tab.press_in(button, "enter") } else { tab.click(button) }
  tab.focus("Close")
  hold(tab, key)
  expect not is_dialog_open(tab) and (gauges(tab), logbook(tab)) == shown
  expect tab.is_focused(if is_by_tab { button } else { css("#game") })
}

test "an Esc that hides a tooltip keeps the word, and the next Esc drops it" {
  set_time_limit(120s)
  tab = open_game()
  type_keys(tab, "so me")
  tab.hover("How to play")
  wait(1s)
  expect tab.is_visible(role(:tooltip))
  tab.press("escape")
  expect not tab.is_visible(role(:tooltip)) and gauges(tab) == "4/39 0/3 0/3 5/5 3"
  tab.press("escape")
  expect gauges(tab) == "2/39 0/3 0/3 5/5 3"
}

test "keys don't reach the boat through the dialog" {
  tab = open_game()
  type_keys(tab, "so")
  tab.click("Tunnels")
  type_keys(tab, "b<<")
  tab.press("escape")
  type_keys(tab, " ")
  expect gauges(tab) == "2/39 0/3 0/3 5/5 3" and not is_dialog_open(tab)
}

test "a word that went down with the boat doesn't keep Space from a button" {
  tab = open_game()
  type_keys(tab, "sob<b<b<b<b")
  wait(1s)
  tab.press_in("Try again", "space")
  expect gauges(tab) == "0/39 0/3 0/3 5/5 0"
}
