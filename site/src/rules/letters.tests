test "every letter has the shape that it has in print" {
  expect Shape.tall.letters().utf8() == "bdfhklt"
  expect Shape.deep.letters().utf8() == "gjpqy"
  expect Shape.small.letters().utf8() == "aceimnorsuvwxz"
}

test "a key is a letter in either case" {
  expect letter_for_key("a") == 'a'
  expect letter_for_key("Z") == 'z'
}

test "other keys aren't letters" {
  expect letter_for_key(each("", "Shift", "1", "`", "[", "é", " ")) is none
}
