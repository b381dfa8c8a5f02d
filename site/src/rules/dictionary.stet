// The built-in list of words. It's worked out from the stems in words/ when the page is built.
import ./inflection { adjective_forms, noun_forms, verb_forms }

const nouns: Str = embed "words/nouns.txt"
const verbs: Str = embed "words/verbs.txt"
const adjectives: Str = embed "words/adjectives.txt"
const others: Str = embed "words/others.txt"

// Each word is here once, in alphabetical order. No proof can read so large a constant, so the
// claims below suppose that it's in order, and a test checks that.
pub const words: List<Text> = gather()

fn gather() -> List<Text> {
  claim is_in_order(result)

  var forms = List<Text>()
  for entry in nouns.words() { forms.append(noun_forms(entry)) }
  for entry in verbs.words() { forms.append(verb_forms(entry)) }
  for entry in adjectives.words() { forms.append(adjective_forms(entry)) }
  for word in others.words() { forms.push(word) }
  Set.of(forms).keys().sorted()
}

pub spec fn is_in_order(list: [Text]) -> Bool {
  every later in 0..list.size {
    every earlier in 0..later { list[earlier] < list[later] }
  }
}

pub fn has(word: Str) -> Bool {
  claim if is_in_order(words) { result == words.has(word) }

  search(words, word)
}

pub fn starting_with(prefix: Str) -> [Text] {
  claim if is_in_order(words) { result == words.filter(word => word.starts_with(prefix)) }

  search_by_prefix(words, prefix)
}

fn search(list: [Text], word: Str) -> Bool {
  claim if is_in_order(list) { result == list.has(word) }

  list.get(list.partition_point(other => other < word)) == word
}

fn search_by_prefix(list: [Text], prefix: Str) -> [Text] {
  claim if is_in_order(list) { result == list.filter(word => word.starts_with(prefix)) }

  first = list.partition_point(word => word < prefix)
  rest = list[first..]
  proof matches_are_together(list, prefix, first)
  rest[..rest.partition_point(word => word.starts_with(prefix))]
}

proof fn matches_are_together(list: [Text], prefix: Str, first: Int) {
  require 0 <= first <= list.size
  require if is_in_order(list) {
    every at, word in list { (word < prefix) == (at < first) }
  }

  claim if is_in_order(list) {
    every word in list[..first] { not word.starts_with(prefix) }
  }

  claim if is_in_order(list) {
    list[first..].is_partitioned(word => word.starts_with(prefix))
  }

  if not is_in_order(list) { return }
  rest = list[first..]

  prove every later in 0..rest.size {
    every earlier in 0..later {
      if rest[later].starts_with(prefix) { rest[earlier].starts_with(prefix) }
    }
  } by {
    prefix_has_no_gaps(prefix.bytes, rest[earlier].bytes, rest[later].bytes)
  }
}

// In alphabetical order, the words that start with a prefix are all together.
proof fn prefix_has_no_gaps(prefix: [u8], earlier: [u8], later: [u8]) {
  claim if not earlier.less(prefix) and earlier.less(later) and later.starts_with(prefix) {
    earlier.starts_with(prefix)
  }

  if prefix.size > 0 and later.starts_with(prefix) and earlier.first() == prefix[0] {
    prefix_has_no_gaps(prefix[1..], earlier[1..], later[1..])
  }
}
