// What each key does. Both keyboards end up here, so they can't disagree.
import ../game
import ../heron
import ../rules/game_key { GameKey }
import ./focus

pub fn press(key: GameKey) {
  focus.give_to_voyage()
  match key {
    :letter(letter) => game.steer(:type_letter(letter))
    :enter if game.can_leave_ending => game.go_on()
    :space | :enter => game.steer(:finish_word)
    :backspace => game.steer(:back_up)
    :escape => game.steer(:drop_draft)
    :hint => heron.ask()
  }
}
