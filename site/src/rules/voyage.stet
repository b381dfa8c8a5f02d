// One trip through one tunnel.
import ./column { Gate }
import ./dictionary
import ./letters { Letter, shape_of }
import ./phrase { Phrase }
import ./tunnel { Tunnel }

pub const knocks_to_sink = 5

pub type Stage = under_way | stuck | arrived | sunk

// A gate whose column the boat entered, while there were no locks, by a letter of another shape.
pub data MissedGate { gate: Gate, column: Int }

pub type Voyage {
  pub readonly tunnel: Tunnel,
  // The words that have been finished.
  pub readonly log: Phrase = Phrase(),
  // The word that's being typed.
  pub readonly draft: Text = "",
  // A letter that hit the rock or bumped a gate. Nothing moves until it's backed out, so that a
  // fast typist pays once for a mistake, and not again for each letter after it.
  pub readonly stuck_letter: Letter? = none,
  pub readonly knocks: Int = 0,
}
  // The boat has never passed through rock.
  claim every at, letter in @log.spelling() + @draft.bytes {
    at >= @tunnel.length() or @tunnel.columns[at].fits(shape_of(letter))
  }
  // Each gate that the boat has reached has a letter of its shape.
  claim every at, letter in @log.spelling() + @draft.bytes {
    if @tunnel.columns.get(at)?.gate is some(gate) { shape_of(letter) == gate.opened_by }
  }
  // Each letter is one byte, so taking a byte off the draft goes back just one column.
  claim every letter in @log.spelling() + @draft.bytes { 'a' <= letter <= 'z' }
  claim 0 <= @knocks <= knocks_to_sink
  // Only rock or a gate can leave the boat stuck, and only rock can sink it.
  claim if @stuck_letter is some(letter) {
    at = @log.spelling().size + @draft.size
    at < @tunnel.length()
      and not @tunnel.columns[at].admits(shape_of(letter))
      and (@knocks < knocks_to_sink or not @tunnel.columns[at].fits(shape_of(letter)))
  } else {
    @knocks < knocks_to_sink
  }
  // No word is begun after the one that leaves the tunnel.
  claim @log.spelling().size < @tunnel.length() or @draft == ""

// The letters that have been typed and not backed out of, one for each column.
pub spec fn Voyage.spelling(self) -> [u8] { @log.spelling() + @draft.bytes }

pub fn Voyage.new(tunnel: Tunnel) -> Voyage {
  claim result.tunnel == tunnel and result.knocks == 0 and result.stuck_letter is none
  claim result.log.words.is_empty() and result.position() == 0

  Voyage { tunnel }
}

// The letter in each column that the boat has reached.
pub fn Voyage.wake(self) -> List<u8> {
  claim result == @spelling()

  @log.letters() + @draft.bytes
}

// The column that the next letter goes in.
pub fn Voyage.position(self) -> Int {
  claim result == @log.spelling().size + @draft.size

  @wake().size
}

// The column that the draft begins in.
pub fn Voyage.word_start(self) -> Size {
  claim result == @log.spelling().size

  @log.letters().size
}

// A voyage that has sailed straight to where this one's draft begins, to look ahead from.
pub fn Voyage.before_draft(self) -> Voyage {
  claim result.tunnel == @tunnel and result.log == @log and result.draft == ""

  Voyage { tunnel: @tunnel, log: @log }
}

// The place in the draft of the letter that would go in this column, counting from 1.
pub fn Voyage.letter_number(self, column: Int) -> Int {
  claim result == @draft.size + 1 + (column - @spelling().size)

  column - @word_start() + 1
}

pub fn Voyage.stage(self) -> Stage {
  claim (result == :arrived) == (@log.spelling().size >= @tunnel.columns.size)
  claim (result == :sunk) == (@knocks >= 5)
  claim (result == :stuck) == (@stuck_letter is not none and @knocks < 5)

  if @knocks == knocks_to_sink { return :sunk }
  if @stuck_letter is not none { return :stuck }
  if @word_start() >= @tunnel.length() { :arrived } else { :under_way }
}

pub fn Voyage.is_over(self) -> Bool {
  claim result == (@log.spelling().size >= @tunnel.columns.size or @knocks >= 5)

  @stage() is :arrived | :sunk
}

// The gate that the boat is stuck at, if the letter that stopped it cleared the rock.
pub fn Voyage.bumped_gate(self) -> Gate? {
  column = @tunnel.column(@position())
  if column.fits(shape_of(try @stuck_letter)) { column.gate } else { none }
}

pub fn Voyage.type_letter(edit self, letter: Letter) {
  spec ahead = (old @tunnel).column(old @position())
  spec fits = ahead.fits(shape_of(letter))
  spec opens = if ahead.gate is some(gate) { gate.opened_by == shape_of(letter) } else { true }
  claim @tunnel == old @tunnel and @log == old @log
  claim if old @stage() != :under_way {
    identical(self, old self)
  } else if fits and opens {
    @wake() == old @wake() + [letter] and @knocks == old @knocks and @stuck_letter is none
  } else if fits {
    identical(self, Voyage { ..old self, stuck_letter: letter }) and @bumped_gate() == ahead.gate
  } else {
    @wake() == old @wake()
      and @knocks == old @knocks + 1
      and @stuck_letter == letter
      and @bumped_gate() is none
  }

  // Only rock costs hull.
  claim @knocks == old @knocks or not fits

  if @stage() != :under_way { return }
  (column, shape) = (@tunnel.column(@position()), shape_of(letter))
  if column.admits(shape) {
    @draft.push(letter)
  } else {
    @stuck_letter = letter
    if not column.fits(shape) { @knocks += 1 }
  }
}

// Moves the draft into the log, or fails with the reason that it can't go there.
pub fn Voyage.finish_word(edit self) {
  claim @tunnel == old @tunnel and @knocks == old @knocks and @stuck_letter == old @stuck_letter
  claim @wake() == old @wake()
  claim if fails { identical(self, old self) }
  claim if old @stage() == :under_way and old @draft != "" {
    succeeds == (dictionary.has(old @draft) and not (old @log.words).has(old @draft))
      and (fails or (@log.words == old @log.words + [old @draft] and @draft == ""))
  } else {
    succeeds and identical(self, old self)
  }

  if @stage() != :under_way or @draft.is_empty() { return }
  @log.add(@draft)
  @draft = ""
}

// Undoes the last key, as Backspace does in a text. A knock isn't undone.
pub fn Voyage.back_up(edit self) {
  claim @tunnel == old @tunnel and @knocks == old @knocks
  claim if old @stage() is :arrived | :sunk {
    identical(self, old self)
  } else {
    @stuck_letter is none
  }

  claim if old @stage() == :stuck { @log == old @log and @wake() == old @wake() }

  // Nobody is ever trapped. Until the boat is at the entrance, there's a letter or a word to undo.
  claim if old @stage() == :under_way and old @draft != "" {
    @log == old @log and @position() == old @position() - 1 and (old @draft).starts_with(@draft)
  }

  // The last word is reopened, and the boat stays where it is.
  claim if old @stage() == :under_way and old @draft == "" {
    @log.words == (old @log.words)[..max(old @log.words.size - 1, 0)] and @wake() == old @wake()
  }

  if @is_over() { return }
  if @stuck_letter is not none {
    @stuck_letter = none
  } else if not @draft.is_empty() {
    @draft = @draft.first_bytes(@draft.size - 1)
  } else if @log.remove_last() is some(word) {
    @draft = word
  }
}

pub fn Voyage.drop_draft(edit self) {
  claim @tunnel == old @tunnel and @log == old @log and @knocks == old @knocks
  claim if old @stage() is :arrived | :sunk {
    identical(self, old self)
  } else {
    @position() == old @word_start() and @stuck_letter is none
  }

  if @is_over() { return }
  @stuck_letter = none
  @draft = ""
}

// Puts the gates in or takes them out, and the voyage carries on. It fails with the first gate that
// the boat would be in or past without having opened it.
pub fn Voyage.set_locks(edit self, has_locks: Bool) {
  spec wanted = if has_locks { (old @tunnel).with_locks() } else { (old @tunnel).without_locks() }
  claim succeeds == every at, letter in old @spelling() {
    if wanted.columns.get(at)?.gate is some(gate) { shape_of(letter) == gate.opened_by }
  }

  claim if fails { identical(self, old self) } else { @tunnel == wanted }
  claim has_locks or succeeds

  // No letter is gained or lost, no knock is given back, and the voyage doesn't end or begin again.
  claim @log == old @log and @draft == old @draft and @knocks == old @knocks
  claim @is_over() == old @is_over()

  // A bumped boat is freed when its gate goes, and any other stays as it was.
  claim if old @bumped_gate() is not none and @tunnel.column(@position()).gate is none {
    @stuck_letter is none
  } else {
    @stuck_letter == old @stuck_letter
  }

  tunnel = if has_locks { @tunnel.with_locks() } else { @tunnel.without_locks() }
  for column, letter in @wake() {
    gate = tunnel.column(column).gate else continue
    if shape_of(letter) != gate.opened_by { fail MissedGate { gate, column } }
  }

  if @stuck_letter is some(letter) and tunnel.column(@position()).admits(shape_of(letter)) {
    @stuck_letter = none
  }

  @tunnel = tunnel
}
