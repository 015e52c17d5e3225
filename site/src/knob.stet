// The knobs on the overview, by which he takes hold of a line. They're drawn, spaced and pressed by
// the same measures, which are in the overview's pixels.
import ./lens { Lens }
import ./overview { blade_top }
import ./pencil { Pencil }
import ./question { Question }

const middle_y = 22.0
const pencil_radius = 13.0
const pencil_outline = 2.0
const other_radius = 10.0

// Any knob becomes the pencil's when it's picked, so each is given the room that it would then
// take.
const reach = pencil_radius + pencil_outline / 2.0
const least_gap = 2.0 * pencil_radius

pub data Knob { key piece: Int, x: F64 }

pub fn Knob.is_under(self, x: F64, y: F64) -> Bool {
  (x - @x).abs() <= reach and (y - middle_y).abs() <= reach
}

// The pencil's own knob comes first, and any that would be under another is left out.
pub fn knobs(pencil: Pencil, question: Question, lens: Lens) -> List<Knob> {
  var found: List<Knob> = [Knob { piece: pencil.current, x: lens.x(pencil.position(question)) }]
  for piece, line in pencil.lines {
    x = lens.x(question.start() + (line else continue))
    if found.all(knob => (knob.x - x).abs() >= least_gap) { found.push(Knob { piece, x }) }
  }

  found
}

// An order's knobs have their pieces' numbers, and a single mark's has arrows.
pub view Knobs(knobs: [Knob], current: Int, is_numbered: Bool) {
  for knob in knobs {
    is_pencil = knob.piece == current
    <g
      class.knob={is_numbered}
      class.handle={is_pencil}
      stroke-width={if is_pencil { pencil_outline }}
      transform="translate({knob.x} {middle_y})"
    >
      <path d="M 0 0 v {blade_top - middle_y}"/>
      <circle r={if is_pencil { pencil_radius } else { other_radius }}/>
      if is_numbered {
        <text y="5">"{knob.piece + 1}"</text>
      } else {
        <path class="arrows" d="M -3 -4 l -4 4 l 4 4 M 3 -4 l 4 4 l -4 4"/>
      }
    </g>
  }
}
