import ./letters { shape_of }
import ./phrase { Phrase }

test "every word that a tale can use is listed, and none can come up twice" {
  all = [moods, creatures, deeds, wheres, looks, places, joins].join(" ")
  expect Phrase.read(all).words.size == 109
}

// A tale's second deed is its tenth word, so `survey.dig` claims that the tunnel can have a gate.
test "every deed has a tall or a deep letter" {
  for deed in deeds.words() { expect deed.bytes.any(letter => shape_of(letter) != :small) }
}
