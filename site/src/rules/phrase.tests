test "the gaps between words take no columns" {
  phrase = Phrase.read("a low bridge")
  expect phrase.words == ["a", "low", "bridge"]
  expect phrase.letters().utf8() == "alowbridge"
}

test "a word has to be listed, and new" {
  expect Phrase.read("a low brij") fails Refusal.not_listed
  expect Phrase.read("row your row") fails Refusal.already_used
}

test "a word that has been removed can be added again" {
  var phrase = Phrase.read("row on")
  expect phrase.remove_last() == "on"
  expect phrase.refusal("on") is none
  expect phrase.refusal("row") == :already_used
}
