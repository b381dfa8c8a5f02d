import ./destination { Destination }
import ./helpers { press, sail }
import ./score { score_of }

test "the words that fit are just those that can really be typed" {
  (before, draft) = each(("a low ", "b"), ("on ", "o"), ("", "th"), ("so ", "zx"))
  has_locks = each(false, true)
  typable = dictionary.starting_with(draft).filter(word => {
    after = sail("{before}{word} ", has_locks: has_locks)
    after.stuck_letter is none and after.draft.is_empty()
  })

  expect fitting_words(sail("{before}{draft}", has_locks: has_locks)) == typable
}

test "suggested words catch the prize ahead" {
  words = suggest(sail("a low "))
  expect words.size == 3
  for word in words {
    after = sail("a low {word} ")
    expect after.knocks == 0 and after.log.words.size == 3
    expect score_of(after).lanterns == 2 and (word.size == 4 or score_of(after).coins == 1)
  }
}

test "a hint keeps the words that open a gate, and gets others for those that don't" {
  voyage = sail("a low ", has_locks: true)
  expect refit(["to", "be", "do"], voyage) == ["to", "be", "do"]
  expect refit(["so", "be", "do"], voyage) == ["be", "do", suggest(voyage)[0]]
  expect refit(["so", "on", "is"], voyage) == suggest(voyage)
}

test "a word that a hint keeps isn't added to it again" {
  voyage = sail("a low ", has_locks: true)
  fresh = suggest(voyage)
  expect refit(["so", fresh[1], "on"], voyage) == [fresh[1], fresh[0], fresh[2]]
}

type Pick = Int where 0 <= it < 3

test "hints alone lead through any tunnel without a knock" (destination: Destination, pick: Pick) {
  var voyage = Voyage(each(destination.tunnel(), destination.tunnel().with_locks()))
  while voyage.stage() != :arrived {
    words = suggest(voyage)
    expect Set.of(words).size == 3
    for key in "{words[pick]} ".bytes { press(edit voyage, key) }
    expect voyage.knocks == 0 and voyage.stuck_letter is none and voyage.draft.is_empty()
  }
}
