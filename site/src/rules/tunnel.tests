import ./helpers { bed_sketch, carve_sketch, roof_sketch }

test "solid rock is cut just where the route's letters need it" {
  tunnel = carve_sketch("a low bridge", "##########", "##########")
  expect roof_sketch(tunnel) == "#.##.##.##"
  expect bed_sketch(tunnel) == "########.#"
}

test "spare room stays, and a prize stays only if the route catches it" {
  tunnel = carve_sketch("a low bridge", ".LL#######", "###..C##C#")
  expect roof_sketch(tunnel) == ".L.#.##.##"
  expect bed_sketch(tunnel) == "###...##C#"
}

test "there's open water beyond both ends" {
  tunnel = carve_sketch("on", "##", "##")
  expect tunnel.column(1) == Column {}
  expect tunnel.column(each(-1, 2)) == open_water
}
