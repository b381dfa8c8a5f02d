// The real keyboard. The page's outermost element hears it, wherever the focus is.
import ./game
import ./heron
import ./rules/letters { letter_for_key }
import ./screen_keys

pub fn press(event: KeyEvent) {
  // An Esc does all its work as it goes down, and that may have been to close a dialog.
  if event.key == "Escape" and event.repeat {
    event.prevent_default()
    return
  }

  screen_keys.catch_up()
  if not steer(event) { return }
  event.prevent_default()
  game.take_focus()
}

// For a row of buttons' `on.mousedown`, which a tap sends too. The button doesn't get the focus, so
// Enter and Space stay with the voyage, and a dialog gives the focus back there as it closes.
pub fn keep_from_button(event: PointerEvent) {
  event.prevent_default()
  game.take_focus()
}

// Returns false for a key that the browser should have.
fn steer(event: KeyEvent) -> Bool {
  has_draft = not game.voyage.draft.is_empty() and not game.voyage.is_over()
  is_chord = event.ctrl or event.meta or event.alt
  match event.key {
    "Backspace" if is_chord => game.drop_draft()
    _ if is_chord => return false
    // A held Backspace stops at the start of the word, so it can't wipe out a whole voyage.
    "Backspace" => if has_draft or not event.repeat { game.back_up() }
    "?" => heron.ask()
    "Escape" => game.drop_draft()
    " " if has_draft or event.target_is_self => game.finish_word()
    "Enter" if event.target_is_self => if not event.repeat { enter() }
    else => {
      letter = letter_for_key(event.key) else return false
      if not event.repeat { game.type_letter(letter) }
    }
  }

  true
}

fn enter() {
  if game.can_leave_ending { game.go_on() } else { game.finish_word() }
}
