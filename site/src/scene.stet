// What lies on the bench, for its pictures, its zoom and its controls to go by.
import ./drill { Drill }
import ./pencil { Pencil }
import ./question { Question }
import ./work { Work }

pub data Scene {
  work: Work,
  // An order's board and tape lie as they would for its first piece.
  question: Question,
  // He has the pencil, for a single mark or for an order.
  is_marking: Bool,
  // The positions of the lines that a saw would cut past.
  lines: List<Int>,
  // The position that the large close-up is about. That's the pencil's while he's marking, and
  // otherwise where the piece should end. For an order, it's the piece that's explained.
  point: Int,
}

pub fn Scene.new(drill: Drill, pencil: Pencil) -> Scene {
  question = drill.work.first()
  is_marking = question.is_mark() and drill.answer is none
  point = if is_marking {
    pencil.position(question)
  } else if drill.entry() is some(entry) {
    entry.deciding_extent().right_line
  } else {
    question.end()
  }

  Scene { work: drill.work, question, is_marking, lines: lines_on_tape(drill, pencil), point }
}

// He's setting an order's lines.
pub fn Scene.is_laying_out(self) -> Bool { @is_marking and @work is :order(_) }

// An order's lines are his own, so they give nothing away.
fn lines_on_tape(drill: Drill, pencil: Pencil) -> List<Int> {
  question = drill.work.first()
  if drill.work is :single(_) { return [question.end()] }
  entry = drill.entry() else return pencil.lines.filter_map(line => question.start() + try line)
  List.filled_by(entry.work.size(), at => entry.extent(at).given_end)
}
