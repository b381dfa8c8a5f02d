// What happened between two moments of a voyage, for the sparks and the sounds to follow.
import ./column { Prize }
import ./letters { Shape, shape_of }
import ./score { points_by_word, prize_caught }
import ./voyage { Voyage }

pub type Happening =
  | moved(Shape)
  | caught(Prize)
  | knocked(Shape)
  | bumped
  | finished_word(points: Int)
  | arrived
  | sank

pub data VoyageEvent { what: Happening, column: Int }

pub fn events_between(before: Voyage, after: Voyage) -> List<VoyageEvent> {
  var events = List<VoyageEvent>()
  wake = after.wake()
  for column in before.position()..wake.size {
    events.push(VoyageEvent { what: :moved(shape_of(wake[column])), column })
    prize = prize_caught(after.tunnel, wake, column) else continue
    events.push(VoyageEvent { what: :caught(prize), column })
  }

  points = points_by_word(after.tunnel, after.log)
  for word in before.log.words.size..points.size {
    events.push(VoyageEvent { what: :finished_word(points[word]), column: after.word_start() - 1 })
  }

  if after.bumped_gate() is not none {
    // Nothing changes a stuck voyage without freeing it, so any change means a new bump.
    if after != before {
      events.push(VoyageEvent { what: :bumped, column: wake.size })
    }
  } else if after.knocks > before.knocks and after.stuck_letter is some(letter) {
    events.push(VoyageEvent { what: :knocked(shape_of(letter)), column: wake.size })
  }

  if after.is_over() and not before.is_over() {
    what = if after.stage() == :sunk { Happening.sank } else { Happening.arrived }
    events.push(VoyageEvent { what, column: wake.size - 1 })
  }

  events
}
