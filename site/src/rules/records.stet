// The best that the player has done in each tunnel, with locks and without.
import json { Json }
import ./course { Course, along_the_canal }
import ./score { record_of }
import ./voyage { Voyage }

pub type StarCount = Int where 0 <= it <= 3

pub fn star_row(stars: StarCount) -> Text { "★".repeat(stars) + "☆".repeat(3 - stars) }

pub data Best { score: Int = 0, stars: StarCount = 0 }
pub Best is Json

// One arrival, on the course that has this id. Its fields are private, so other files can only
// make one from a voyage that has arrived, and have nothing else to save.
pub type Finish { id: Text, earned: Best }
pub Finish is Json

pub fn finish_of(course: Course, voyage: Voyage) -> Finish? {
  claim (result is not none) == (voyage.stage() == :arrived)
  claim if result is some(finish) {
    finish.id == course.id() and record_of(voyage) == finish.earned
  }

  // A result with locks is never filed with a best without, nor the reverse.
  claim every other: Course {
    if result is some(finish) and other.has_locks != course.has_locks { finish.id != other.id() }
  }

  Finish { id: course.id(), earned: try record_of(voyage) }
}

// The keys are the ids of courses. Other files can only add to these by a Finish.
pub type Records { bests: Map<Text, Best> = Map() }
pub Records is Json

pub fn Records.new() -> Records { Records {} }

pub fn Records.best(self, id: Str) -> Best {
  claim if @bests.has(id) {
    @bests.get(id) == result
  } else {
    result.score == 0 and result.stars == 0
  }

  @bests.get(id) else Best {}
}

// The best score and the most stars may come from different voyages.
fn Records.note(edit self, id: Str, latest: Best) {
  claim @best(id).score == max(old @best(id).score, latest.score)
  claim @best(id).stars == max(old @best(id).stars, latest.stars)
  claim every other, best in old @bests { other == id or @bests.get(other) == best }
  claim every other, _ in @bests { other == id or (old @bests).has(other) }

  best = @best(id)
  @bests[id] = Best { score: max(best.score, latest.score), stars: max(best.stars, latest.stars) }
}

pub fn Records.note_all(edit self, finishes: [Finish]) {
  // Nothing that was earned is lost.
  claim every finish in finishes { @best(finish.id).covers(finish.earned) }
  claim every id: Text { @best(id).covers((old self).best(id)) }

  // Nothing is made up, or taken from another tunnel.
  claim every id: Text {
    @best(id).score == (old self).best(id).score
      or any finish in finishes { finish.id == id and finish.earned.score == @best(id).score }
  }

  claim every id: Text {
    @best(id).stars == (old self).best(id).stars
      or any finish in finishes { finish.id == id and finish.earned.stars == @best(id).stars }
  }

  // A best only changes by a result that's filed with it.
  claim every id: Text {
    @best(id) == (old self).best(id) or any finish in finishes { finish.id == id }
  }

  for finish in finishes { @note(finish.id, finish.earned) }
}

spec fn Best.covers(self, other: Best) -> Bool { @score >= other.score and @stars >= other.stars }

pub fn Records.first_unfinished(self) -> Course? {
  along_the_canal.first_where(course => @best(course.id()).stars == 0)
}
