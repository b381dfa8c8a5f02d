// English endings, so that the word lists only have to give the stem of each word.
//
// An entry in a list is a stem, such as "boat". Irregular forms follow it after slashes, as in
// "goose/geese" or "swim/swam/swum". A longer stem that doubles its last letter ends in a plus, as
// in "admit+". One like "travel" needs no mark, and gets both "traveled" and "travelled".

type Entry { stem: Text, irregular: List<Text>, doubles: Bool }

fn Entry.read(text: Str) -> Entry {
  parts: List<Text> = text.replace("+", "").split('/').list().map(part => "{part}")
  stem = parts[0]
  Entry { stem, irregular: parts[1..], doubles: text.has('+') or is_short_syllable(stem) }
}

// Gives a noun and its plural.
pub fn noun_forms(text: Str) -> List<Text> {
  entry = Entry.read(text)
  [entry.stem] + entry.irregular_or([with_s(entry.stem)])
}

// Gives a verb with -s and -ing, and in the past.
pub fn verb_forms(text: Str) -> List<Text> {
  entry = Entry.read(text)
  forms =
    [entry.stem, with_s(entry.stem), entry.with_ing()] + entry.irregular_or([entry.with_e("d")])
  if entry.has_weak_l() { forms + ["{entry.stem}ling", "{entry.stem}led"] } else { forms }
}

// Gives an adjective with -er and -est.
pub fn adjective_forms(text: Str) -> List<Text> {
  entry = Entry.read(text)
  [entry.stem] + entry.irregular_or([entry.with_e("r"), entry.with_e("st")])
}

fn Entry.irregular_or(self, take regular: List<Text>) -> List<Text> {
  if @irregular.is_empty() { regular } else { @irregular }
}

fn with_s(stem: Str) -> Text {
  if before_final_y(stem) is some(start) { return "{start}ies" }
  is_hissed = ["s", "x", "z", "ch", "sh"].any(ending => stem.ends_with(ending))
  if is_hissed { "{stem}es" } else { "{stem}s" }
}

fn Entry.with_ing(self) -> Text {
  if @stem.strip_suffix("ie") is some(start) { return "{start}ying" }
  keeps_e = ["ee", "oe", "ye"].any(ending => @stem.ends_with(ending))
  if not keeps_e and @stem.strip_suffix("e") is some(start) { return "{start}ing" }
  "{@doubled()}ing"
}

// Adds an ending that starts with e, given the rest of that ending.
fn Entry.with_e(self, rest: Str) -> Text {
  if before_final_y(@stem) is some(start) { return "{start}ie{rest}" }
  if @stem.ends_with("e") { "{@stem}{rest}" } else { "{@doubled()}e{rest}" }
}

// The c of "panic" doubles as ck, which keeps it hard.
fn Entry.doubled(self) -> Text {
  if @stem.ends_with("ic") { return "{@stem}k" }
  if @doubles { "{@stem}{Char(@stem[@stem.size - 1])}" } else { @stem }
}

// British spelling doubles a last l after an unstressed vowel, as in "label" or "dial", and
// American doesn't. Both double it in "compel+", and neither does after a long vowel, as in "sail".
fn Entry.has_weak_l(self) -> Bool {
  start = @stem.strip_suffix("l") else return false
  is_long = ["ai", "au", "ea", "ee", "ei", "oa", "oi", "oo", "ou"].any(it => start.ends_with(it))
  not @doubles and not is_long and start.bytes.last() is some(vowel) and is_vowel(vowel)
}

// A final y turns into i after a consonant, as in "carry", but not after a vowel, as in "play".
fn before_final_y(stem: Str) -> Str? {
  start = try stem.strip_suffix("y")
  if is_vowel(try start.bytes.last()) { none } else { start }
}

// Whether the only vowel comes just before a last letter that can double, as in "stop" or "quit".
fn is_short_syllable(stem: Str) -> Bool {
  sounds = stem.replace("qu", "q")
  sounds.bytes.find_where(is_vowel) == sounds.size - 2
    and not "aeiouswxy".has(sounds[sounds.size - 1])
}

fn is_vowel(letter: u8) -> Bool { "aeiou".has(letter) }
