// What the browser remembers between visits. The names in quotes are those that browsers have
// stored these under, so they can't follow the code's.
import page
import storage
import ./rules/results { Bests, VoyageResult }

// Each is written once, under a new key, so no tab can overwrite another's.
live results = storage.records<VoyageResult>("finishes")

// The results take a moment to load, and this is there at once, to choose the first tunnel by. It
// may lack the latest ones, and it may have bests from a build that kept no results.
live summary = storage.slot("records", Bests())

pub live bests = combine(@summary.value, @results.all.values())

fn combine(take known: Bests, more: [VoyageResult]) -> Bests {
  known.note_all(more)
  known
}

pub fn note(latest: VoyageResult) {
  @results.set(page.uuid(), latest)
  all = @results.all.values()
  @summary.change(it => it.note_all(all))
}
