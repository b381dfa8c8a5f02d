import ./canal { Stop }
import ./helpers { sail }

test "the best score and the most stars are kept separately" {
  var bests = Bests {}
  bests.note("salt", Earned { score: 300, stars: 1 })
  bests.note("salt", Earned { score: 200, stars: 3 })
  expect bests.of("salt") == Best { score: 300, stars: 3 }
}

test "the first unfinished tunnel is found, without locks and then with them, until there's none" {
  var bests = Bests {}
  for has_locks in [false, true] {
    for stop in Stop.all {
      course = Course { destination: :canal(stop), has_locks }
      expect bests.first_unfinished() == course
      bests.note(course.id(), Earned { score: 1, stars: 1 })
    }
  }

  expect bests.first_unfinished() is none
}

test "a result and a best are read and written in the form that browsers have stored" {
  course = Course { destination: :canal(:salt), has_locks: true }
  stored_result = `{"id":"locks/salt","earned":{"score":83,"stars":2}}`
  stored_bests = `{"bests":{"locks/salt":{"score":83,"stars":2}}}`
  latest = json.decode<VoyageResult>(stored_result)
  expect result_of(course, sail("g<a low bridge ")) == latest
  expect json.encode(latest) == stored_result

  var bests = Bests()
  bests.note_all([latest])
  expect json.encode(bests) == stored_bests and json.decode<Bests>(stored_bests) == bests
}
