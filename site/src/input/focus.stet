// Keeps the focus with the voyage, so that the next Space or Enter doesn't press a button.

pub fn give_to_voyage() { Window.focus("game") }

// For a row of buttons' `on.mousedown`, which a tap sends too. The button doesn't get the focus, so
// a dialog that it opens gives the focus back to the voyage as it closes.
pub fn keep_from_button(event: PointerEvent) {
  event.prevent_default()
  give_to_voyage()
}
