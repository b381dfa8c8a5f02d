// Reads the picture back, pixel by pixel. player.tests has a sketch of the tunnel. Columns here
// count from 0, as the scene's do, so each is one less than its length in the sketch.
import test_tabs { BrowserTab, TestColor, css, wait }
import ./player { locks_address, open_by_touch, open_game, small_phones, switch_locks, type_keys }
import ./scene/motion { looking_ahead }
import ./scene/world { Camera, deep_bed, left_of, middle_of, vault_top }

with test_tabs

// A tab whose boat has come to rest.
type Sight { tab: BrowserTab, camera: Camera }

fn look_after(keys: Str, boat_column: Int, address: Str = "/") -> Sight {
  tab = open_game(address: address)
  type_keys(tab, keys)
  wait(3s)
  look(tab, boat_column)
}

fn look(tab: BrowserTab, boat_column: Int) -> Sight {
  box = tab.bounding_box(css("canvas"))
  Sight {
    tab,
    camera: Camera.aimed_at(middle_of(boat_column), looking_ahead, box.width, box.height),
  }
}

// `x` and `y` are measured from the deck in the middle of the column.
fn Sight.color(self, column: Int, x: F64, y: F64) -> TestColor {
  across = (middle_of(column) + x - @camera.left) * @camera.scale
  @tab.color_at(css("canvas"), across, (y - @camera.top) * @camera.scale)
}

fn Sight.roof(self, column: Int) -> Text {
  if @color(column, 0.0, -82.0).r > 230 { return "L" }
  brick = @color(column, 10.0, -54.0)
  if brick.r > 170 { "#" } else { "." }
}

fn Sight.bed(self, column: Int) -> Text {
  if @color(column, 4.0, 55.0).r > 150 { return "C" }
  rock = @color(column, 0.0, 40.0)
  if rock.r > rock.b { "#" } else { "." }
}

fn is_amber(color: TestColor) -> Bool { color.r > 200 and color.g > 160 and color.b < 150 }
fn is_teal(color: TestColor) -> Bool { color.r < 130 and color.g > 180 and color.b > 170 }

test "rock and prizes are drawn in the columns that have them" {
  sight = look_after("sail", 3)
  expect List.filled_by(18, at => sight.roof(at)).join("") == "#.#L..#####.##...."
  expect List.filled_by(18, at => sight.bed(at)).join("") == "....###.##C####C#."
}

test "a tall letter raises the mast, and a deep one drops the keel" {
  set_time_limit(120s)
  (keys, has_mast, has_keel) = each(("at", true, false), ("up", false, true), ("an", false, false))
  sight = look_after(keys, 1)
  expect [-1.0, 0.0, 1.0].any(x => is_amber(sight.color(1, x, -60.0))) == has_mast
  expect is_teal(sight.color(1, 0.0, 38.0)) == has_keel
}

test "letters stand in their own columns, and reach past the rock on either side" {
  sight = look_after("a little grey duck", 14)
  expect is_teal(sight.color(10, 11.0, 30.0))
  expect is_amber(sight.color(11, 12.0, -66.0))
}

test "a coin is gone once it's caught, and stays if it's missed" {
  set_time_limit(120s)
  expect look_after("a little grey duck", 14).bed(10) == "."
  expect look_after("a little grow duck", 14).bed(10) == "C"
}

test "a lantern is lit only if it's caught" {
  set_time_limit(120s)
  expect look_after("sail on", 5).color(3, 4.0, -91.0).g > 220
  expect look_after("same on", 5).color(3, 4.0, -91.0).g < 160
}

// Fonts differ, so this reads only how wide a column's number is. In any font, one digit is
// narrower than 0.7 of the font's size, and two are wider.
fn Sight.digit_count(self, column: Int, font_size: Int = 13) -> Int {
  var inked = List<Int>()
  for y in [-19.0, -17.0, -15.0] {
    wall = @color(column, -16.0, y)
    for x in -14..=14 {
      if @color(column, F64(x), y).g > wall.g + 35 { inked.push(x) }
    }
  }

  (some(left), some(right)) = (inked.min(), inked.max()) else return 0
  if (right - left) * 10 < font_size * 7 { 1 } else { 2 }
}

test "the columns' numbers go from 9 to 10 at the word's tenth letter" {
  set_time_limit(120s)
  (keys, boat_column, tenth) = each(("", -1, 9), ("sail on", 5, 13), ("sail on <", 5, 13))
  sight = look_after(keys, boat_column)
  expect [tenth - 1, tenth].map(column => sight.digit_count(column)) == [1, 2]
}

test "a prize's number is that of the letter which would catch it" {
  set_time_limit(120s)
  expect look_after("a ", 0).digit_count(10, font_size: 19) == 2
  expect look_after("so ", 1).digit_count(10, font_size: 19) == 1
}

test "a small phone shows the boat, and the roof, bed and numbers of eight columns ahead" {
  set_time_limit(240s)
  (width, height) = small_phones[each(0..small_phones.size)]
  tab = open_by_touch()
  tab.resize(width, height, pixel_ratio: 2.0)
  type_keys(tab, "a little gr")
  wait(3s)
  sight = look(tab, 8)
  camera = sight.camera
  expect camera.right() >= left_of(17) and camera.top <= vault_top and camera.bottom() >= deep_bed

  // The smallest numbers are 13 units tall.
  expect 13.0 * camera.scale >= 7.5
  hull = sight.color(8, 0.0, 4.0)
  expect hull.r > 200 and hull.g < 100
  expect List.filled_by(8, i => sight.roof(9 + i)).join("") == "##.##..."
  expect List.filled_by(8, i => sight.bed(9 + i)).join("") == "#C####C#"
  expect List.filled_by(8, i => sight.digit_count(9 + i)).all(digits => digits > 0)
}

// `y` is measured down from the top of the map, which has 11 units to a column.
fn Sight.map_color(self, column: Int, y: F64, x: F64 = 0.0) -> TestColor {
  across = (@camera.width / 2.0 + F64(column - 19) * 11.0 + x) * @camera.scale
  @tab.color_at(css("canvas"), across, (@camera.height - 38.0 + y) * @camera.scale)
}

fn Sight.map_rock(self, y: F64) -> Text {
  colors = List.filled_by(39, column => @map_color(column, y))
  colors.map(color => if color.r > color.b + 40 and color.r < 200 { "#" } else { "." }).join("")
}

test "the map shows the whole tunnel, and grays a prize that was missed" {
  set_time_limit(120s)
  sight = look_after("a little grow duck", 14)
  expect sight.map_rock(6.0) == "#.#...#####.##......##................."
  expect sight.map_rock(24.0) == "....###.##.####.#....##.......#######.#"
  expect [10, 15, 37].map(column => is_teal(sight.map_color(column, 24.0))) == [false, true, true]
}

test "with reduced motion, the boat is in place by the next frame" {
  tab = open_game()
  tab.set_reduced_motion(true)
  tab.set_frame_rate(30)
  wait(500ms)
  type_keys(tab, "sailors swap")
  wait(40ms)
  expect is_teal(look(tab, 10).color(10, 0.0, 38.0))
}

fn is_white(color: TestColor) -> Bool { color.r > 170 and color.g > 170 and color.b > 170 }

// This goes by where the arrow and the posts are, and not by their hue.
fn Sight.gate(self, column: Int) -> Text {
  if is_white(@color(column, 3.0, -49.0)) { return "^" }
  if is_white(@color(column, 3.0, 23.0)) { return "v" }
  if @color(column, 19.7, -90.0).g > 170 or @color(column, 19.7, 60.0).g > 170 { "o" } else { "." }
}

fn Sight.gates(self, first: Int, count: Int) -> Text {
  List.filled_by(count, i => @gate(first + i)).join("")
}

test "gates are drawn in their columns, open once they're passed, and shut on backing out" {
  set_time_limit(120s)
  expect look_after("nor", 2).gates(3, 15) == "..............."
  expect look_after("nor", 2, address: locks_address).gates(3, 15) == "..^.........v.."
  expect look_after("normal ", 5, address: locks_address).gates(3, 15) == "..o.........v.."
  expect look_after("normal <<", 4, address: locks_address).gates(3, 15) == "..^.........v.."
}

test "gates come and go as Locks is switched, and one that's behind the boat is open" {
  set_time_limit(120s)
  sight = look_after("a little grey", 10)
  for (gates, arrows) in [("..o.........v..", ".v^^"), ("...............", "....")] {
    switch_locks(sight.tab)
    wait(500ms)
    expect sight.gates(3, 15) == gates
    expect [5, 15, 24, 33].map(column => sight.map_gate(column)).join("") == arrows
  }
}

test "on a small phone, a gate's arrow, number and prize all show" {
  set_time_limit(300s)
  (width, height) = small_phones[each(0..small_phones.size)]
  tab = open_by_touch(address: locks_address)
  tab.resize(width, height, pixel_ratio: 2.0)
  type_keys(tab, "a little gr")
  wait(3s)
  before_coin = look(tab, 8)
  expect before_coin.camera.right() >= left_of(17) and 13.0 * before_coin.camera.scale >= 7.5
  expect before_coin.gates(9, 8) == "......v."
  expect before_coin.color(15, 4.0, 55.0).r > 150
  expect before_coin.digit_count(15, font_size: 19) == 1
  expect [14, 16].all(column => before_coin.digit_count(column) > 0)

  type_keys(tab, "ey duck pad")
  wait(3s)
  before_lantern = look(tab, 17)
  expect before_lantern.gates(18, 8) == "......^." and before_lantern.roof(24) == "L"
  expect before_lantern.digit_count(24, font_size: 19) == 2
}

// An arrow is wider at its base, which is low if it points up.
fn Sight.map_gate(self, column: Int) -> Text {
  if is_white(@map_color(column, 18.5, x: 2.5)) { return "^" }
  if is_white(@map_color(column, 11.5, x: 2.5)) { "v" } else { "." }
}

test "the map has an arrow for each gate that's shut, and still has the prizes at gates" {
  set_time_limit(120s)
  (keys, boat_column, arrows) = each(("", -1, "^v^^"), ("normal room", 9, ".v^^"))
  sight = look_after(keys, boat_column, address: locks_address)
  expect [5, 15, 24, 33].map(column => sight.map_gate(column)).join("") == arrows
  expect is_amber(sight.map_color(5, 5.0, x: -5.5))
  expect is_teal(sight.map_color(15, 24.0)) and is_amber(sight.map_color(24, 6.0))
}

test "a bump shows its letter in pale blue, where a knock's is red" {
  set_time_limit(120s)
  bumped = look_after("annivn", 4, address: locks_address).color(5, -11.0, -12.0)
  expect bumped.b > 220 and bumped.r < 190
  knocked = look_after("annivp", 4, address: locks_address).color(5, -12.0, -12.0)
  expect knocked.r > 240 and knocked.b < 130
}
