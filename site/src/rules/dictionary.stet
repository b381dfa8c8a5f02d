// The built-in list of words. It's worked out from the stems in words/ when the page is built.
import ./inflection { adjective_forms, noun_forms, verb_forms }

const nouns: Str = embed "words/nouns.txt"
const verbs: Str = embed "words/verbs.txt"
const adjectives: Str = embed "words/adjectives.txt"
const others: Str = embed "words/others.txt"

// Each word is here once, in alphabetical order.
pub const words: List<Text> = gather()

fn gather() -> List<Text> {
  var forms = List<Text>()
  for entry in nouns.words() { forms.append(noun_forms(entry)) }
  for entry in verbs.words() { forms.append(verb_forms(entry)) }
  for entry in adjectives.words() { forms.append(adjective_forms(entry)) }
  for word in others.words() { forms.push(word) }
  Set.of(forms).keys().sorted()
}

pub fn has(word: Str) -> Bool {
  words.get(words.partition_point(other => other < word)) == word
}

pub fn starting_with(prefix: Str) -> [Text] {
  rest = words[words.partition_point(word => word < prefix)..]
  rest[..rest.partition_point(word => word.starts_with(prefix))]
}
