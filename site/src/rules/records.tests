test "the best score and the most stars are kept separately" {
  var records = Records {}
  records.note("salt", Best { score: 300, stars: 1 })
  records.note("salt", Best { score: 200, stars: 3 })
  expect records.best("salt") == Best { score: 300, stars: 3 }
}

test "the first unfinished tunnel is found, until there's none" {
  var records = Records {}
  for stop in Stop.all {
    expect records.first_unfinished() == stop
    records.note(stop.name, Best { score: 1, stars: 1 })
  }

  expect records.first_unfinished() is none
}
