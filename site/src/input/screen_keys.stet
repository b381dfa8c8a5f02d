// The keyboard on the screen. Fingers are followed by touch events, because a browser makes a click
// only of a lone finger, and stops all pointer events once any finger has drifted.
import browser
import ../game
import ../rules/game_key { GameKey }
import ../rules/taps { Taps }
import ./keys

// A finger that goes more pixels than this is swiping. It's where Chromium begins to scroll.
const longest_slip = 15.0

// How long a tap waits to see whether an earlier finger will lift or swipe.
const patience = 300ms

type Landing { x: F64, y: F64, zoom: F64? }

// The keys that haven't counted yet. One may stay here after its finger lifts, to wait its turn.
var taps = Taps()

// The fingers that are on keys, and haven't swiped. One may stay here after its key has counted.
var landings = Map<Int, Landing>()

// So neither has all that the other does, but they must agree on this: a tap that's waiting for its
// finger has a landing. Without one, its finger would never be heard to lift or swipe.
tested claim every tap in @taps.waiting {
  if tap.finger is some(finger) { @landings.has(finger) }
}

// An ending removes the keys, so a finger that's still on one is never heard to lift.
task forget_fingers {
  restart on game.launches

  @taps = Taps()
  @landings = Map()
}

// For a mouse or a screen reader.
pub fn click(key: GameKey) {
  catch_up()
  keys.press(key)
}

// Counts the fingers that are on keys, so that they come before a key that's pressed another way.
pub fn catch_up() { press_all(@taps.take_all()) }

pub fn hear_landings(button: HTMLElement, key: GameKey) {
  button.on_touchstart(event => land(event, key), passive: true)
}

// These listen on the whole keyboard, since a finger may slide into the gap between two keys.
pub fn follow_fingers(keyboard: HTMLElement) {
  keyboard.on_touchmove(event => slide(event), passive: false)
  keyboard.on_touchend(event => lift(event))
  keyboard.on_touchcancel(event => {
    for touch in fingers_of(event) { cancel(touch.identifier) }
    count_lifted()
  })

  // A long press's menu would cancel the touch.
  keyboard.on_contextmenu(event => if not @landings.is_empty() { event.prevent_default() })
}

// An event also lists the fingers that changed on other elements at the same moment.
fn fingers_of(event: TouchEvent) -> List<Touch> {
  event.changed_touches.filter(touch => touch.target == event.target)
}

fn land(event: TouchEvent, key: GameKey) {
  for touch in fingers_of(event) {
    @landings[touch.identifier] = Landing { x: touch.screen_x, y: touch.screen_y, zoom: zoom() }
    @taps.land(touch.identifier, key)
  }
}

fn slide(event: TouchEvent) {
  // Some browsers begin to scroll after a shorter slip.
  is_scrolling = event.touches.size == 1 and not event.cancelable
  for touch in fingers_of(event) {
    start = @landings.get(touch.identifier) else continue
    if @taps.is_waiting_for(touch.identifier) {
      if is_scrolling or has_swiped(touch, start) { cancel(touch.identifier) }
    } else if event.cancelable {
      // Its key has counted, so it's too late for it to scroll.
      event.prevent_default()
    }
  }

  count_lifted()
}

fn lift(event: TouchEvent) {
  for touch in fingers_of(event) {
    start = @landings.swap_remove(touch.identifier) else continue
    if has_swiped(touch, start) { cancel(touch.identifier) } else { @taps.lift(touch.identifier) }

    // No click follows, to count again or to land on an ending.
    if event.cancelable { event.prevent_default() }
  }

  count_lifted()
}

fn cancel(finger: Int) {
  @taps.cancel(finger)
  _ = @landings.swap_remove(finger)
}

// One finger of a pinch may hardly move.
fn has_swiped(touch: Touch, start: Landing) -> Bool {
  (touch.screen_x - start.x).hypot(touch.screen_y - start.y) > longest_slip or zoom() != start.zoom
}

fn zoom() -> F64? { window.visual_viewport?.scale }

fn count_lifted() { press_all(@taps.take_lifted()) }

// A finger that rests on a key mustn't hold up the taps after it.
task count_overdue {
  run while @taps.waiting.any(tap => tap.finger is none)

  await sleep(patience)
  press_all(@taps.take_overdue())
}

fn press_all(tapped: [GameKey]) {
  for key in tapped { keys.press(key) }
}
