// A result is the score and stars of one voyage that arrived. A best is the highest score and the
// most stars among a course's results.
//
// Browsers have stored these as JSON, so their fields have to keep their names and their nesting.
import json { Json }
import ./course { Course, along_the_canal }
import ./score { score_of, stars_of }
import ./voyage { Voyage }

pub type StarCount = Int where 0 <= it <= 3

// `id` is the course's. The fields are private, so other files can only make one from a voyage that
// has arrived, and have nothing else to save.
pub type VoyageResult { id: Text, earned: Earned }
pub VoyageResult is Json

pub type Earned { score: Int = 0, stars: StarCount = 0 }
pub Earned is Json

pub fn result_of(course: Course, voyage: Voyage) -> VoyageResult? {
  claim (result is not none) == (voyage.stage() == :arrived)
  claim if result is some(made) {
    made.id == course.id()
      and made.earned.score == score_of(voyage).total()
      and made.earned.stars == stars_of(voyage).size
  }

  // `Best.has_result` relies on this.
  claim if result is some(made) { made.earned.stars > 0 }

  // A result with locks is never filed with a best without, nor the reverse.
  claim every other: Course {
    if result is some(made) and other.has_locks != course.has_locks { made.id != other.id() }
  }

  if voyage.stage() != :arrived { return none }
  earned = Earned { score: score_of(voyage).total(), stars: stars_of(voyage).size }
  VoyageResult { id: course.id(), earned }
}

// The score and the stars may come from different voyages.
pub data Best { score: Int = 0, stars: StarCount = 0 }
pub Best is Json

// Getting through earns a star, so a course has no stars just when it has no result.
pub fn Best.has_result(self) -> Bool { @stars > 0 }

spec fn Best.covers(self, score: Int, stars: Int) -> Bool { @score >= score and @stars >= stars }

// The keys are the ids of courses. Other files can only add to these by a VoyageResult.
pub type Bests { bests: Map<Text, Best> = Map() }
pub Bests is Json

pub fn Bests.new() -> Bests { Bests {} }

pub fn Bests.of(self, id: Str) -> Best {
  claim if @bests.has(id) {
    @bests.get(id) == result
  } else {
    result.score == 0 and result.stars == 0
  }

  @bests.get(id) else Best {}
}

fn Bests.note(edit self, id: Str, earned: Earned) {
  claim @of(id).score == max(old @of(id).score, earned.score)
  claim @of(id).stars == max(old @of(id).stars, earned.stars)
  claim every other, best in old @bests { other == id or @bests.get(other) == best }
  claim every other, _ in @bests { other == id or (old @bests).has(other) }

  best = @of(id)
  @bests[id] = Best { score: max(best.score, earned.score), stars: max(best.stars, earned.stars) }
}

pub fn Bests.note_all(edit self, results: [VoyageResult]) {
  // Nothing that was earned is lost.
  claim every one in results { @of(one.id).covers(one.earned.score, one.earned.stars) }
  claim every id: Text {
    @of(id).covers((old self).of(id).score, (old self).of(id).stars)
  }

  // Nothing is made up, or taken from another tunnel.
  claim every id: Text {
    @of(id).score == (old self).of(id).score
      or any one in results { one.id == id and one.earned.score == @of(id).score }
  }

  claim every id: Text {
    @of(id).stars == (old self).of(id).stars
      or any one in results { one.id == id and one.earned.stars == @of(id).stars }
  }

  // A best only changes by a result that's filed with it.
  claim every id: Text {
    @of(id) == (old self).of(id) or any one in results { one.id == id }
  }

  for one in results { @note(one.id, one.earned) }
}

pub fn Bests.first_unfinished(self) -> Course? {
  along_the_canal.first_where(course => not @of(course.id()).has_result())
}
