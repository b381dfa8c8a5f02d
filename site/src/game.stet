// The voyage in progress, and the moves that change it.
import router
import ./input/focus
import ./rules/advice { Refusal, advise }
import ./rules/course { Course }
import ./rules/destination { uncharted_count }
import ./rules/letters { Letter }
import ./rules/results { result_of }
import ./rules/score { score_of }
import ./rules/voyage { Voyage }
import ./saved

pub var course = first_course()
pub var voyage = Voyage(@course.tunnel())

// A best is saved under the course's id, so that has to name the tunnel that's being sailed.
tested claim @voyage.tunnel == @course.tunnel()

// Counts the voyages that have been started, so that each gets a fresh scene.
pub var launches = 0

// The advice gives this until the next move or voyage.
var refusal: Refusal? = none

pub live score = score_of(@voyage)
pub live best = saved.bests.of(@course.id())
pub live advice = advise(@voyage, @refusal)

// An ending takes no Enter or click at first, since a fast typist may still be typing.
pub var can_leave_ending = false

task pause_at_ending {
  restart on @voyage.is_over()

  @can_leave_ending = false
  await sleep(800ms)
  @can_leave_ending = @voyage.is_over()
}

fn first_course() -> Course {
  Course.from_address(router.query("tunnel"), router.query("locks"))
    else saved.bests.first_unfinished()
    else Course { destination: :canal(:duckling) }
}

fn sail_to(next: Course) {
  @course = next
  @voyage = Voyage(next.tunnel())
  @refusal = none
  @launches += 1
  router.replace(next.address())
  focus.give_to_voyage()
}

pub fn pick(next: Course) {
  claim never uses Storage

  if next.destination != @course.destination or @voyage.is_over() {
    sail_to(next)
  } else {
    if next != @course and switch_locks(next.has_locks) { router.replace(next.address()) }
    focus.give_to_voyage()
  }
}

// Returns false if the locks have to stay off.
fn switch_locks(has_locks: Bool) -> Bool {
  // No knock is given back, and no hint, since the heron counts those by launch.
  claim @voyage.knocks == old @voyage.knocks and @launches == old @launches
  claim @course == if result { Course { ..old @course, has_locks } } else { old @course }

  @voyage.set_locks(has_locks) catch missed {
    @refusal = :locks(missed)
    return false
  }

  @course.has_locks = has_locks
  true
}

pub fn sail_uncharted(has_locks: Bool) {
  sail_to(Course { destination: :uncharted(1 + Random.below(uncharted_count)), has_locks })
}

pub fn start_over() { sail_to(copy @course) }

pub fn go_on() {
  if @voyage.stage() == :sunk {
    start_over()
  } else if @course.next() is some(next) {
    sail_to(next)
  } else {
    sail_uncharted(@course.has_locks)
  }
}

pub type Move = type_letter(Letter) | finish_word | back_up | drop_draft

// Every move is made here, so that none leaves the last refusal showing.
pub fn steer(move: Move) {
  @refusal = none
  match move {
    :type_letter(letter) => @voyage.type_letter(letter)
    :finish_word => finish_word()
    :back_up => @voyage.back_up()
    :drop_draft => @voyage.drop_draft()
  }
}

fn finish_word() {
  // An arrival has been saved already.
  if @voyage.is_over() { return }
  @voyage.finish_word() catch fault { @refusal = :word(fault) }
  if result_of(@course, @voyage) is some(latest) { saved.note(latest) }
}
