// What the browser remembers between visits.
import storage
import ./rules/destination { Destination }
import ./rules/records { Best, Records }

live slot = storage.slot("records", Records {})

pub live records = @slot.value

pub fn note(destination: Destination, latest: Best) {
  @slot.change(it => it.note(destination.id(), latest))
}
