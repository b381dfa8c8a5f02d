import ./destination { Destination }
import ./helpers { press, sail }
import ./score { score_of }

test "the words that fit are just those that can really be typed" {
  (before, draft) = each(("a low ", "b"), ("on ", "o"), ("", "th"), ("so ", "zx"))
  has_locks = each(false, true)
  typable = dictionary.starting_with(draft).filter(word => {
    after = sail("{before}{word} ", has_locks: has_locks)
    after.jammed is none and after.draft.is_empty()
  })

  expect fitting_words(sail("{before}{draft}", has_locks: has_locks)) == typable
}

test "suggested words catch the prize ahead" {
  words = suggest(sail("a low "))
  expect words.size == 3
  for word in words {
    after = sail("a low {word} ")
    expect after.knocks == 0 and after.log.words.size == 3
    expect score_of(after).lanterns == 2 and (word.size == 4 or score_of(after).coins == 1)
  }
}

type Pick = Int where 0 <= it < 3

test "hints alone lead through any tunnel without a knock" (destination: Destination, pick: Pick) {
  var voyage = Voyage(each(destination.tunnel(), destination.tunnel().with_locks()))
  while voyage.stage() != :arrived {
    words = suggest(voyage)
    expect Set.of(words).size == 3
    for key in "{words[pick]} ".bytes { press(edit voyage, key) }
    expect voyage.knocks == 0 and voyage.jammed is none and voyage.draft.is_empty()
  }
}
