import ../rules/helpers { sail }

fn at_rest(keys: Str) -> (F64, F64, F64) {
  var motion = Motion {}
  motion.follow(sail(keys), 100.0)
  (motion.boat_x, motion.mast, motion.keel)
}

test "the boat stops in its last letter's column, with the mast up or the keel down to match" {
  expect at_rest("") == (-21.0, 0.0, 0.0)
  expect at_rest("b") == (21.0, 1.0, 0.0)
  expect at_rest("ba") == (63.0, 0.0, 0.0)
  expect at_rest("bag") == (105.0, 0.0, 1.0)
}

test "the mast stays down under a low roof while the boat catches up" {
  var motion = Motion {}
  for _ in 0..200 {
    motion.follow(sail("boat"), 0.004)
    if 84.0 <= motion.boat_x < 126.0 { expect motion.mast == 0.0 }
  }

  expect motion.mast > 0.99
}

test "a gate swings open over several frames, and shuts when the boat backs out" {
  (opened, backed_out) = (sail("a low b", has_locks: true), sail("a low b<", has_locks: true))
  var motion = Motion {}
  motion.follow(backed_out, 100.0)
  expect motion.openness(opened.tunnel, 4) == 0.0
  motion.follow(opened, 0.1)
  expect 0.2 < motion.openness(opened.tunnel, 4) < 0.8
  motion.follow(opened, 1.0)
  expect motion.openness(opened.tunnel, 4) > 0.99
  motion.follow(backed_out, 1.0)
  expect motion.openness(opened.tunnel, 4) < 0.01
}

test "a gate that appears around the boat is open from the first frame" {
  locked = sail("a low b+")
  var motion = Motion {}
  motion.follow(sail("a low b"), 100.0)
  motion.follow(locked, 0.016)
  expect motion.openness(locked.tunnel, 4) == 1.0
}
