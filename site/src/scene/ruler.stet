// Numbers each empty column by the place that its letter would have in the word being typed.
import browser
import ../rules/voyage { Voyage }
import ./inks { faint_small_ink, ink_of }
import ./paint { Pen }
import ./world { Camera, middle_of }

pub fn draw(pen: Pen, camera: Camera, voyage: Voyage) {
  claim before paint.label(_, _, _, text, x, _, _) {
    any at in voyage.spelling().size..voyage.tunnel.columns.size {
      identical(x, middle_of(at)) and text == "{at - voyage.log.spelling().size + 1}"
    }
  }

  if voyage.is_over() { return }
  position = voyage.position()
  for at in camera.columns(voyage.tunnel.length()) {
    if at < position or (at == position and voyage.stuck_letter is not none) { continue }
    column = voyage.tunnel.column(at)
    wanted = column.gate.map(gate => gate.opened_by) else column.prize.map(prize => prize.caught_by)
    (color, font) = match wanted {
      some(shape) => (ink_of(shape), "bold 19px sans-serif")
      none => (faint_small_ink, "13px sans-serif")
    }

    paint.label(pen, color, font, "{voyage.letter_number(at)}", middle_of(at), -15.0)
  }
}
