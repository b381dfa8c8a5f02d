import ./helpers { sail }

test "words, lanterns and coins add up" {
  voyage = sail("a low bridge ")
  expect score_of(voyage) == Score { word_points: 1 + 6 + 21, lanterns: 2, coins: 1 }
  expect score_of(voyage).total() == 28 + 30 + 25
  expect diggers_score(voyage.tunnel) == score_of(voyage)
}

test "a prize needs the right shape in its own column" {
  expect score_of(sail("ha")).lanterns == 0
  expect score_of(sail("ah")).lanterns == 1
}

test "letters outside the tunnel score nothing" {
  voyage = sail("a low brine unfortunately ")
  expect points_by_word(voyage.tunnel, voyage.log) == [1, 6, 15, 1]
}

test "backing up gives back what was earned" {
  expect score_of(sail("the <<<<")).total() == 0
  expect score_of(sail("the <<<<the ")).total() == 6 + 15
}

test "a gate scores nothing, and a bump costs no star" {
  voyage = sail("a low e<bridge ", has_locks: true)
  expect score_of(voyage) == score_of(sail("a low bridge ")) and stars_of(voyage) == Star.all
}

test "each star is earned separately, and only on arrival" {
  expect stars_of(sail("a low bridge")).is_empty()
  expect stars_of(sail("a low bridge ")) == Star.all
  expect stars_of(sail("g<a low bridge ")) == [Star.through, Star.treasure]
  expect stars_of(sail(each("a low brides ", "a row bridge "))) == [Star.through, Star.unscathed]
}
