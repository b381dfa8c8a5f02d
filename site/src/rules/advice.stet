// What the page says about the state of a voyage.
import ./dictionary
import ./letters { shape_of }
import ./lookout { fitting_words }
import ./phrase { WordFault }
import ./voyage { MissedGate, Voyage }

pub type Tone = calm | ready | gentle | trouble
pub data Advice { tone: Tone, text: Text }

// Why a word, or a switch of Locks, was turned down.
pub type Refusal = word(WordFault) | locks(MissedGate)

// `refusal` is what has just been turned down, if anything has.
pub fn advise(voyage: Voyage, refusal: Refusal?) -> Advice {
  if mishap(voyage, refusal) is some(advice) { return advice }

  draft = voyage.draft
  fitting = fitting_words(voyage)
  if fitting.has(draft) {
    return Advice { tone: :ready, text: "Press Space to finish “{draft}”." }
  }

  if fitting.is_empty() { return Advice { tone: :trouble, text: dead_end(voyage) } }

  count = if fitting.size == 1 { "1 word fits" } else { "{fitting.size.with_commas()} words fit" }
  opening = if voyage.position() == 0 { "Type a word to set off." } else { "{count}." }
  Advice { tone: :calm, text: "{opening} {next_landmarks(voyage)}" }
}

// A refusal comes first, since it answers what the player has just done. A knocked boat can be
// refused a switch of Locks, and no other two of these happen together.
fn mishap(voyage: Voyage, refusal: Refusal?) -> Advice? {
  if refusal is some(why) {
    return Advice { tone: :trouble, text: explain(why, voyage.draft) }
  }

  letter = try voyage.stuck_letter
  if voyage.bumped_gate() is some(gate) {
    text = "Bump! The gate needs a {gate.opened_by.name} letter. Press Backspace."
    return Advice { tone: :gentle, text }
  }

  text = if shape_of(letter) == :tall {
    "Clonk! The {Char(letter)} struck the roof. Press Backspace."
  } else {
    "Crunch! The {Char(letter)} scraped the rocks. Press Backspace."
  }

  Advice { tone: :trouble, text }
}

fn explain(refusal: Refusal, draft: Str) -> Text {
  match refusal {
    :word(:not_listed) => "“{draft}” isn’t in the word list."
    :word(:already_used) => "You’ve already used “{draft}” on this voyage."
    :locks(missed) => why_locks_stay_off(missed)
  }
}

// Counts in lengths, as the gauge does, since the gate isn't drawn.
fn why_locks_stay_off(missed: MissedGate) -> Text {
  need = "the gate at length {missed.column + 1} needs a {missed.gate.opened_by.name} letter"
  "Locks stay off: {need}. Back up to length {missed.column}, and switch again."
}

fn dead_end(voyage: Voyage) -> Text {
  if dictionary.starting_with(voyage.draft).is_empty() {
    "No listed word starts with “{voyage.draft}”. Press Backspace."
  } else {
    "No new word fits from here. Press Backspace."
  }
}

// Names the next gate, and the next prize unless that gate is as near.
fn next_landmarks(voyage: Voyage) -> Text {
  var aims = List<Text>()
  for at in voyage.position()..voyage.tunnel.length() {
    column = voyage.tunnel.column(at)
    if column.gate is some(gate) {
      aims.push("letter {voyage.letter_number(at)} {gate.opened_by.name} for the gate")
      break
    }

    if aims.is_empty() and column.prize is some(prize) {
      aims.push("letter {voyage.letter_number(at)} {prize.caught_by.name} for a {prize.name}")
    }
  }

  if aims.is_empty() { "Daylight ahead!" } else { "Make {aims.join(", and ")}." }
}

// Says what the canvas shows of the next few columns, for someone who can't see it.
pub fn describe_ahead(voyage: Voyage) -> Text {
  columns = List.filled_by(8, i => {
    at = voyage.position() + i
    column = voyage.tunnel.column(at)
    roof = if column.has_high_roof { "high" } else { "low" }
    bed = if column.has_deep_bed { "deep" } else { "shallow" }
    var things = List<Text>()
    if column.gate is some(gate) { things.push("a {gate.name} gate") }
    if column.prize is some(prize) { things.push("a {prize.name}") }
    contents = if things.is_empty() { "" } else { " with {things.join(" and ")}" }
    "{voyage.letter_number(at)} {roof} and {bed}{contents}"
  })

  "The tunnel ahead: {columns.join(", ")}"
}
