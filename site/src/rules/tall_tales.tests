import ./phrase { Phrase }

test "every word that a tale can use is listed, and none can come up twice" {
  all = [moods, creatures, deeds, wheres, looks, places, joins].join(" ")
  expect Phrase.read(all).words.size == 109
}
