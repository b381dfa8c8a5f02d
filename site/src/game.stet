// The voyage in progress, and what each key does to it.
import router
import ./rules/advice { advise }
import ./rules/destination { Destination }
import ./rules/letters { Letter }
import ./rules/phrase { Refusal }
import ./rules/score { score_of }
import ./rules/voyage { Voyage }

pub var destination = first_destination()
pub var voyage = Voyage(@destination.tunnel())

// Why the draft was turned down, until the next key changes it.
var refusal: Refusal? = none

pub live score = score_of(@voyage)
pub live advice = advise(@voyage, @refusal)

fn first_destination() -> Destination {
  Destination.from_id(router.query("tunnel") else "") else :canal(:duckling)
}

pub fn type_letter(letter: Letter) {
  @voyage.type_letter(letter)
  @refusal = none
}

pub fn finish_word() {
  @voyage.finish_word() catch reason { @refusal = reason }
}

pub fn back_up() {
  @voyage.back_up()
  @refusal = none
}

pub fn drop_draft() {
  @voyage.drop_draft()
  @refusal = none
}
