import ./canal { Stop }

test "the best score and the most stars are kept separately" {
  var records = Records {}
  records.note("salt", Best { score: 300, stars: 1 })
  records.note("salt", Best { score: 200, stars: 3 })
  expect records.best("salt") == Best { score: 300, stars: 3 }
}

test "the first unfinished tunnel is found, without locks and then with them, until there's none" {
  var records = Records {}
  for has_locks in [false, true] {
    for stop in Stop.all {
      course = Course { destination: :canal(stop), has_locks }
      expect records.first_unfinished() == course
      records.note(course.id(), Best { score: 1, stars: 1 })
    }
  }

  expect records.first_unfinished() is none
}
