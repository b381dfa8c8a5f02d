// Looks ahead for words that would fit.
import ./dictionary
import ./letters { shape_of }
import ./tunnel { Tunnel }
import ./voyage { Voyage }

// Every word that the draft could still become without a knock or a refusal.
pub fn fitting_words(voyage: Voyage) -> List<Text> {
  claim every word in result { dictionary.has(word) and not voyage.log.words.has(word) }
  claim every word in result { clears(voyage.tunnel, word, voyage.word_start()) }

  start = voyage.word_start()
  dictionary.starting_with(voyage.draft)
    .filter(word => clears(voyage.tunnel, word, start) and voyage.log.refusal(word) is none)
}

fn clears(tunnel: Tunnel, word: Str, start: Size) -> Bool {
  claim result == every i, letter in word.bytes { tunnel.column(start + i).fits(shape_of(letter)) }

  for i, letter in word.bytes {
    if not tunnel.column(start + i).fits(shape_of(letter)) { return false }
  }

  true
}
