import ./drill { Drill, waiting_on }
import ./length { Length }
import ./order { Item, Order, Place }
import ./question { Question, Saw, Task }
import ./slips { Slip }
import ./work { Work }
import ./written

pub fn size(text: Str) -> Length {
  written.parse(text) catch _ { panic("not a length") }
}

pub fn job(task: Task, piece: Str, start: Int = 0, is_in_feet: Bool = false) -> Question {
  Question { task, piece: size(piece), start_inch: start, is_in_feet }
}

// One of the ways that a drill can open.
pub fn opening() -> Drill { Drill(:single(job(:read, "14 13/16"))) }

pub fn order_of(saw: Saw, pieces: [Str], start: Int = 0) -> Order {
  items = pieces.map(piece => Item { piece: size(piece), is_in_feet: piece.has('\'') })
  Order { saw, items, start_inch: start }
}

pub fn order_a() -> Order { order_of(:chop, ["14 3/8", "1' 8 1/2", "11 5/16"]) }

pub fn band_order() -> Order { order_of(:band, ["12 1/4", "16 5/8"], start: 2) }

// Lines at these positions on the tape, such as "14 3/8, 35". Any further ones aren't set.
pub fn lines_at(order: Order, positions: Str) -> List<Place?> {
  given = positions.split(',').list()
  List.filled_by(order.items.size, at => Place.of(size(try given.get(at)) - 16 * order.start_inch))
}

pub fn cut_at(order: Order, positions: Str) -> List<Length> {
  order.cut(lines_at(order, positions)) catch _ { panic("those lines can't be cut") }
}

// An answer that gives each piece this length.
pub fn each_piece(work: Work, length_for: fn(Question) -> Length) -> List<Length> {
  List.filled_by(work.size(), at => length_for(work.question(at)))
}

// An answer from a hand who makes this slip wherever he can.
pub fn with_habit(work: Work, habit: Slip) -> List<Length> {
  each_piece(work, piece => habit.answer_to(piece) else piece.right_answer())
}

// A drill that's waiting on this order, for a hand who has these notches in every skill.
pub fn on_order(order: Order, notches: Int = 0) -> Drill {
  waiting_on(:order(order), :saw, notches: [notches; 6])
}
