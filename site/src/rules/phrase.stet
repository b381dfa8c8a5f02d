import ./dictionary

// Why a word can't be added to a phrase.
pub type WordFault = not_listed | already_used

// A run of listed words, none of them twice. The words that a tunnel is carved around are one of
// these, and so are the words of a voyage.
pub type Phrase { pub readonly words: List<Text> }
  claim every word in @words { dictionary.has(word) }
  claim every later in 0..@words.size {
    every earlier in 0..later { @words[earlier] != @words[later] }
  }

pub fn Phrase.new() -> Phrase { Phrase { words: [] } }

// Reads words that have spaces between them, and fails if one is refused.
pub fn Phrase.read(text: Str) -> Phrase {
  claim if succeeds { result.words.size == text.words().list().size }
  claim if succeeds {
    every at, word in text.words().list() { result.words[at] == word }
  }

  var phrase = Phrase()
  for word in text.words() { phrase.add(word) }
  phrase
}

// The letters in order, one for each column. The gaps between words take no room.
pub spec fn Phrase.spelling(self) -> [u8] { @words.flat_map(word => word.bytes) }

pub fn Phrase.letters(self) -> List<u8> {
  claim result == @spelling()

  var letters = List<u8>()
  for word in @words { letters.extend(word) }
  letters
}

pub fn Phrase.fault_in(self, word: Str) -> WordFault? {
  claim (result == :not_listed) == not dictionary.has(word)
  claim (result == :already_used) == @words.has(word)

  if not dictionary.has(word) { return :not_listed }
  if @words.has(word) { :already_used } else { none }
}

pub fn Phrase.add(edit self, word: Str) {
  claim succeeds == (dictionary.has(word) and not (old @words).has(word))
  claim if fails { identical(self, old self) } else { @words == old @words + [word] }

  if @fault_in(word) is some(fault) { fail fault }
  @words.push(word)
}

pub fn Phrase.remove_last(edit self) -> Text? { @words.pop() }
