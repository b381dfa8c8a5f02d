import ./helpers { sail }

test "the words that fit are just those that can really be typed" {
  (before, draft) = each(("a low ", "b"), ("on ", "o"), ("", "th"), ("so ", "zx"))
  typable = dictionary.starting_with(draft).filter(word => {
    after = sail("{before}{word} ")
    after.knocks == 0 and after.draft.is_empty()
  })

  expect fitting_words(sail("{before}{draft}")) == typable
}
