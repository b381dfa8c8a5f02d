import ./helpers { bed_sketch, carve_sketch, gate_list, roof_sketch }

test "solid rock is cut just where the route's letters need it" {
  tunnel = carve_sketch("a low bridge", "##########", "##########")
  expect roof_sketch(tunnel) == "#.##.##.##"
  expect bed_sketch(tunnel) == "########.#"
}

test "spare room stays, and a prize stays only if the route catches it" {
  tunnel = carve_sketch("a low bridge", ".LL#######", "###..C##C#")
  expect roof_sketch(tunnel) == ".L.#.##.##"
  expect bed_sketch(tunnel) == "###...##C#"
}

test "there's open water beyond both ends" {
  tunnel = carve_sketch("on", "##", "##")
  expect tunnel.column(1) == Column {}
  expect tunnel.column(each(-1, 2)) == open_water
}

fn gates_in(route: Str, roof: Str) -> Text {
  gate_list(carve_sketch(route, roof, "#".repeat(roof.size)).with_locks())
}

test "gates begin at the fifth column, and are at least seven apart" {
  expect gates_in("little fluffy", "############") == "5 tall, 12 deep"
  expect gates_in("tall oak hilltop", "##############") == "7 tall, 14 deep"
}

test "a gate may share a prize's column, but isn't next to one" {
  expect gates_in("little fluffy", "####L#######") == "5 tall, 12 deep"
  expect gates_in("little fluffy", "###L########") == "7 tall"
  expect gates_in("a swell day", "#####L###") == "6 tall"
}
