test "a knock shakes the picture, and a bump only stirs the water" {
  var knocked = Effects(), bumped = Effects()
  knocked.show(VoyageEvent { what: :knocked(:tall), column: 5 })
  bumped.show(VoyageEvent { what: :bumped, column: 5 })
  expect knocked.jolt > 0.0 and bumped.jolt == 0.0
  expect 0 < bumped.particles.size < knocked.particles.size
}
