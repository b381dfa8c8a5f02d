test "the list is large, in order, and spelled in small letters alone" {
  expect words.size > 15_000
  for i in 1..words.size { expect words[i - 1] < words[i] }
  for word in words {
    expect word.size > 0 and word.bytes.all(letter => letter is 'a'..='z')
  }
}

test "every listed word is found" {
  for word in words { expect has(word) }
}

test "everyday words are there in all their forms" {
  expect has(each("a", "i", "the", "boats", "geese", "swam", "gliding", "deepest", "zoos"))
}

test "nonsense and wrong forms aren't words" {
  expect not has(each("", "b", "boa ", "Boat", "gooses", "swimmed", "zzz"))
}

test "words that break the usual rules are spelled properly" {
  (right, wrong) = each(
    ("lochs", "loches"),
    ("epochs", "epoches"),
    ("unplugged", "unpluged"),
    ("unplugging", "unpluging"),
  )

  expect has(right) and not has(wrong)
}

test "a prefix finds just what a plain search does" {
  prefix = each("", "a", "cana", "canal", "qx", "zucchini", "zz")
  expect starting_with(prefix) == words.filter(word => word.starts_with(prefix))
}
