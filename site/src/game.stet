// The voyage in progress, and what each key does to it.
import router
import ./rules/advice { advise }
import ./rules/destination { Destination, uncharted_count }
import ./rules/letters { Letter }
import ./rules/phrase { Refusal }
import ./rules/records { finish_of }
import ./rules/score { score_of }
import ./rules/voyage { Voyage }
import ./saved

pub var destination = first_destination()
pub var voyage = Voyage(@destination.tunnel())

// A best is saved under the destination's id, so that has to name the tunnel that's being sailed.
tested claim @voyage.tunnel == @destination.tunnel()

// Counts the voyages that have been started, so that each gets a fresh scene.
pub var launches = 0

// Why the draft was turned down, until the next key changes it.
var refusal: Refusal? = none

pub live score = score_of(@voyage)
pub live best = saved.records.best(@destination.id())
pub live advice = advise(@voyage, @refusal)

// An ending takes no Enter or click at first, since a fast typist may still be typing.
pub var can_leave_ending = false

task pause_at_ending {
  restart on @voyage.is_over()

  @can_leave_ending = false
  await sleep(800ms)
  @can_leave_ending = @voyage.is_over()
}

fn first_destination() -> Destination {
  Destination.from_id(router.query("tunnel") else "")
    else :canal(saved.records.first_unfinished() else :duckling)
}

fn sail_to(next: Destination) {
  @destination = next
  @voyage = Voyage(next.tunnel())
  @refusal = none
  @launches += 1
  router.replace("?tunnel={next.id()}")
  take_focus()
}

pub fn pick(next: Destination) {
  if next == @destination and not @voyage.is_over() { take_focus() } else { sail_to(next) }
}

pub fn sail_uncharted() { sail_to(:uncharted(1 + Random.below(uncharted_count))) }

pub fn start_over() { sail_to(copy @destination) }

pub fn go_on() {
  if @voyage.stage() == :sunk {
    start_over()
  } else if @destination is :canal(stop) and stop.next() is some(next) {
    sail_to(:canal(next))
  } else {
    sail_uncharted()
  }
}

// Takes the focus back from a button, so that the next Space or Enter doesn't press it.
pub fn take_focus() { Window.focus("game") }

pub fn type_letter(letter: Letter) {
  @voyage.type_letter(letter)
  @refusal = none
}

pub fn finish_word() {
  if @voyage.is_over() { return }
  @voyage.finish_word() catch reason { @refusal = reason }
  if finish_of(@destination, @voyage) is some(finish) { saved.note(finish) }
}

pub fn back_up() {
  @voyage.back_up()
  @refusal = none
}

pub fn drop_draft() {
  @voyage.drop_draft()
  @refusal = none
}
