test "the gaps between words take no columns" {
  phrase = Phrase.read("a low bridge")
  expect phrase.words == ["a", "low", "bridge"]
  expect phrase.letters().utf8() == "alowbridge"
}

test "a word has to be listed, and new" {
  expect Phrase.read("a low brij") fails WordFault.not_listed
  expect Phrase.read("row your row") fails WordFault.already_used
}

test "a word that has been removed can be added again" {
  var phrase = Phrase.read("row on")
  expect phrase.remove_last() == "on"
  expect phrase.fault_in("on") is none
  expect phrase.fault_in("row") == :already_used
}
