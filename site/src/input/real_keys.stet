// The real keyboard. The page's outermost element hears it, wherever the focus is.
import ../game
import ../rules/game_key { GameKey }
import ../rules/letters { letter_for_key }
import ./focus
import ./keys
import ./screen_keys

pub fn hear(event: KeyEvent) {
  if event.repeat {
    hear_repeat(event)
  } else if take_from_browser(event) is some(key) {
    keys.press(key)
  }
}

// Every rule about a key that's held down is here.
fn hear_repeat(event: KeyEvent) {
  // An Esc does all its work as it goes down, and that may have been to close a dialog. So unlike
  // the others, its repeats leave even the focus and the fingers alone.
  if event.key == "Escape" {
    event.prevent_default()
    return
  }

  key = take_from_browser(event) else return
  counts_again = match key {
    :letter(_) | :enter => false
    // It stops at the start of the word, so it can't wipe out a whole voyage.
    :backspace => has_draft()
    else => true
  }

  if counts_again { keys.press(key) } else { focus.give_to_voyage() }
}

// Returns none for a key that the browser should have.
fn take_from_browser(event: KeyEvent) -> GameKey? {
  // Fingers that landed earlier go first, and may begin a draft.
  screen_keys.catch_up()
  key = try key_of(event)
  event.prevent_default()
  key
}

fn key_of(event: KeyEvent) -> GameKey? {
  is_chord = event.ctrl or event.meta or event.alt
  match event.key {
    "Backspace" if is_chord => :escape
    _ if is_chord => none
    "Backspace" => :backspace
    "Escape" => :escape
    "?" => :hint
    // A button that has the focus keeps its Enter, and its Space unless there's a word to finish.
    " " if event.target_is_self or has_draft() => :space
    "Enter" if event.target_is_self => :enter
    else => :letter(try letter_for_key(event.key))
  }
}

fn has_draft() -> Bool {
  not game.voyage.draft.is_empty() and not game.voyage.is_over()
}
