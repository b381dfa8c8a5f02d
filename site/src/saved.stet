// What the browser remembers between visits.
import page
import storage
import ./rules/records { Finish, Records }

// Each is written once, under a new key, so no tab can overwrite another's.
live finishes = storage.records<Finish>("finishes")

// The finishes take a moment to load, and this is there at once, to choose the first tunnel by. It
// may lack the latest ones, and it may have bests from a build that kept no finishes.
live summary = storage.slot("records", Records())

pub live records = combine(@summary.value, @finishes.all.values())

fn combine(take known: Records, more: [Finish]) -> Records {
  known.note_all(more)
  known
}

pub fn note(finish: Finish) {
  @finishes.set(page.uuid(), finish)
  all = @finishes.all.values()
  @summary.change(it => it.note_all(all))
}
