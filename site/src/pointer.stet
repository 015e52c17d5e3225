// How a mouse or a finger on the bench's pictures moves the pencil.
import ./knob { Knob }
import ./lens { Lens }
import ./pencil { Pencil, Spot }
import ./question { Question }

// A press on a knob takes hold of its line where it is. Any other brings the pencil to it. This and
// `drag` return whether the pointer has the pencil.
pub fn press(
  edit pencil: Pencil,
  event: PointerEvent,
  question: Question,
  lens: Lens,
  knobs: [Knob] = [],
) -> Bool {
  if event.button != 0 { return false }
  scale = lens.width / event.width
  match knobs.first_where(knob => knob.is_under(event.x * scale, event.y * scale)) {
    some(knob) => pencil.pick_up_by_knob(knob.piece, event.id, spot(event, question, lens))
    none => pencil.pick_up(event.id)
  }

  drag(edit pencil, event, question, lens)
}

pub fn drag(edit pencil: Pencil, event: PointerEvent, question: Question, lens: Lens) -> Bool {
  pencil.drag(event.id, spot(event, question, lens))
}

fn spot(event: PointerEvent, question: Question, lens: Lens) -> Spot {
  position = lens.position_at(event.x * lens.width / event.width)
  Spot { pixels: event.x, ticks: position - F64(question.start()) }
}
