import ./destination { Destination }
import ./helpers { press, sail }
import ./score { score_of }

test "the words that fit are just those that can really be typed" {
  (before, draft) = each(("a low ", "b"), ("on ", "o"), ("", "th"), ("so ", "zx"))
  typable = dictionary.starting_with(draft).filter(word => {
    after = sail("{before}{word} ")
    after.knocks == 0 and after.draft.is_empty()
  })

  expect fitting_words(sail("{before}{draft}")) == typable
}

test "suggested words catch the prize ahead" {
  words = suggest(sail("a low "))
  expect words.size == 3
  for word in words {
    after = sail("a low {word} ")
    expect after.knocks == 0 and after.log.words.size == 3
    expect score_of(after).lanterns == 2 and (word.size == 4 or score_of(after).coins == 1)
  }
}

type Pick = Int where 0 <= it < 3

test "hints alone lead through any tunnel without a knock" (destination: Destination, pick: Pick) {
  var voyage = Voyage(destination.tunnel())
  while voyage.stage() != :arrived {
    words = suggest(voyage)
    expect Set.of(words).size == 3
    for key in "{words[pick]} ".bytes { press(edit voyage, key) }
    expect voyage.knocks == 0 and voyage.draft.is_empty()
  }
}
