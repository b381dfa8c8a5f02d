import ./helpers { sail }
import ./score { score_of }

test "the words that fit are just those that can really be typed" {
  (before, draft) = each(("a low ", "b"), ("on ", "o"), ("", "th"), ("so ", "zx"))
  typable = dictionary.starting_with(draft).filter(word => {
    after = sail("{before}{word} ")
    after.knocks == 0 and after.draft.is_empty()
  })

  expect fitting_words(sail("{before}{draft}")) == typable
}

test "suggested words catch the prize ahead" {
  words = suggest(sail("a low "))
  expect words.size == 3
  for word in words {
    after = sail("a low {word} ")
    expect after.knocks == 0 and after.log.words.size == 3
    expect score_of(after).lanterns == 2 and (word.size == 4 or score_of(after).coins == 1)
  }
}
