// Looks ahead for words that would fit.
import random
import ./dictionary
import ./letters { shape_of }
import ./tunnel { Tunnel }
import ./voyage { Voyage }

// Whether the word is listed and new, and clears the rock and opens the gates when it follows the
// finished words.
spec fn is_playable(voyage: Voyage, word: Str) -> Bool {
  start = voyage.log.spelling().size
  passes = every i, letter in word.bytes {
    if voyage.tunnel.columns.get(start + i) is some(column) { column.admits(shape_of(letter)) }
  }

  dictionary.has(word) and not voyage.log.words.has(word) and passes
}

// Every word that the draft could still become without a knock, a bump or a refusal.
pub fn fitting_words(voyage: Voyage) -> List<Text> {
  claim if dictionary.is_in_order(dictionary.words) {
    completions = dictionary.words.filter(word => word.starts_with(voyage.draft))
    result == completions.filter(word => is_playable(voyage, word))
  }

  // The claim above supposes that the list is in order, which is only tested. This one doesn't, so
  // it's what proves that a hint can always be played.
  claim every word in result { is_playable(voyage, word) }

  keep_playable(dictionary.starting_with(voyage.draft), voyage)
}

fn keep_playable(words: [Text], voyage: Voyage) -> List<Text> {
  claim result == words.filter(word => is_playable(voyage, word))

  start = voyage.word_start()
  words.filter(word => clears(voyage.tunnel, word, start) and voyage.log.fault_in(word) is none)
}

fn clears(tunnel: Tunnel, word: Str, start: Size) -> Bool {
  claim result
    == every i, letter in word.bytes { tunnel.column(start + i).admits(shape_of(letter)) }

  for i, letter in word.bytes {
    if not tunnel.column(start + i).admits(shape_of(letter)) { return false }
  }

  true
}

const hint_size = 3

// Picks a few of the words that fit. It prefers short ones that catch a prize and miss none.
pub fn suggest(voyage: Voyage) -> List<Text> {
  claim every word in result { is_playable(voyage, word) }
  claim result.size == min(fitting_words(voyage).size, 3)

  // No word is offered twice, unless it's listed twice.
  claim every word: Text {
    result.count(it => it == word) <= fitting_words(voyage).count(it => it == word)
  }

  start = voyage.word_start()
  var words = fitting_words(voyage), rng = random.new(start)
  rng.shuffle(edit words)
  words.sort_by(word => {
    (caught, missed) = prizes_passed(voyage.tunnel, word, start)
    (missed, caught == 0, word.size > 6)
  })

  prove is_permutation(words, fitting_words(voyage))
  spec kept = min(words.size, hint_size)
  prove words == words[..kept] + words[kept..]
  prove every word: Text {
    words[..kept].count(it => it == word) <= words.count(it => it == word)
  }

  words.truncate(hint_size)
  words
}

// Gates may have come since a hint was given. This keeps its words that still fit, and makes up the
// number with new ones.
pub fn refit(hint: [Text], voyage: Voyage) -> List<Text> {
  claim every word in result { is_playable(voyage, word) }
  claim every word in hint { result.has(word) == is_playable(voyage, word) }

  // It's no second hint, and it's short of three words only if a new hint would add none.
  claim result.size <= max(hint.size, 3)
  claim result.size >= 3 or every word in suggest(voyage) { result.has(word) }
  claim every word: Text {
    result.count(it => it == word) <= max(hint.count(it => it == word), 1)
  }

  var words = keep_playable(hint, voyage)
  if words.size >= hint_size { return words }
  for word in suggest(voyage) {
    if words.size < hint_size and not words.has(word) { words.push(word) }
  }

  words
}

// Counts the prizes that a word would catch, and those that it would miss.
fn prizes_passed(tunnel: Tunnel, word: Str, start: Size) -> (Int, Int) {
  var caught = 0, missed = 0
  for i, letter in word.bytes {
    column = tunnel.column(start + i)
    if column.prize is none { continue }
    if column.prize_for(shape_of(letter)) is none { missed += 1 } else { caught += 1 }
  }

  (caught, missed)
}
