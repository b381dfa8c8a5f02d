// What the page says about the state of a voyage.
import ./dictionary
import ./letters { shape_of }
import ./lookout { fitting_words }
import ./phrase { Refusal }
import ./voyage { Voyage }

pub type Tone = calm | ready | trouble
pub data Advice { tone: Tone, text: Text }

// `refusal` is why the draft has just been turned down, if it has.
pub fn advise(voyage: Voyage, refusal: Refusal?) -> Advice {
  if mishap(voyage, refusal) is some(text) { return Advice { tone: :trouble, text } }

  draft = voyage.draft
  fitting = fitting_words(voyage)
  if fitting.has(draft) {
    return Advice { tone: :ready, text: "Press Space to finish “{draft}”." }
  }

  if fitting.is_empty() { return Advice { tone: :trouble, text: dead_end(voyage) } }

  count = if fitting.size == 1 { "1 word fits" } else { "{fitting.size.with_commas()} words fit" }
  opening = if voyage.position() == 0 { "Type a word to set off." } else { "{count}." }
  Advice { tone: :calm, text: "{opening} {next_landmark(voyage)}" }
}

fn mishap(voyage: Voyage, refusal: Refusal?) -> Text? {
  if voyage.jammed is some(letter) {
    return if shape_of(letter) == :tall {
      "Clonk! The {Char(letter)} struck the roof. Press Backspace."
    } else {
      "Crunch! The {Char(letter)} scraped the rocks. Press Backspace."
    }
  }

  match try refusal {
    :not_listed => "“{voyage.draft}” isn’t in the word list."
    :already_used => "You’ve already used “{voyage.draft}” on this voyage."
  }
}

fn dead_end(voyage: Voyage) -> Text {
  if dictionary.starting_with(voyage.draft).is_empty() {
    "No listed word starts with “{voyage.draft}”. Press Backspace."
  } else {
    "No new word fits from here. Press Backspace."
  }
}

fn next_landmark(voyage: Voyage) -> Text {
  for at in voyage.position()..voyage.tunnel.length() {
    prize = voyage.tunnel.column(at).prize else continue
    return "Make letter {voyage.letter_number(at)} {prize.caught_by.name} for a {prize.name}."
  }

  "Daylight ahead!"
}

// Says what the canvas shows of the next few columns, for someone who can't see it.
pub fn describe_ahead(voyage: Voyage) -> Text {
  columns = List.filled_by(8, i => {
    at = voyage.position() + i
    column = voyage.tunnel.column(at)
    roof = if column.has_high_roof { "high" } else { "low" }
    bed = if column.has_deep_bed { "deep" } else { "shallow" }
    prize = column.prize.map(it => " with a {it.name}") else ""
    "{voyage.letter_number(at)} {roof} and {bed}{prize}"
  })

  "The tunnel ahead: {columns.join(", ")}"
}
