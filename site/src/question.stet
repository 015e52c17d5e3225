// One job at the bench, its right answer, and the wood that a wrong one costs.
import json { Json }
import ./length { Length, foot, inch }

// Every piece is cut from a board of this length.
pub const stock = 6 * foot

pub type Kerf = Int where 0 <= it <= 6

pub table Saw | kerf: Kerf | title: Str {
  band        | 1          | "band saw"
  chop        | 2          | "chop saw"
  beam        | 3          | "beam saw"
  chain       | 6          | "chain saw"
}

// `mark_next` is for the later pieces of an order, each of which begins past a cut of that saw.
pub type Task = read | mark | add_saw(Saw) | mark_next(Saw)

pub type Start = Int where 0 <= it <= 10
pub type Piece = Int where inch <= it <= 5 * foot

pub data Question {
  task: Task,
  piece: Piece,
  // The inch of the tape that the board's end is held against.
  start_inch: Start = 0,
  // The heading for a mark is written in feet and inches. For other tasks, the tape is.
  is_in_feet: Bool = false,
}

pub Question is Json

pub fn Question.start(self) -> Length { @start_inch * inch }

// Where the piece ends on the tape.
pub fn Question.end(self) -> Length { @start() + @piece }

pub fn Question.is_mark(self) -> Bool { @task is :mark | :mark_next(_) }

pub fn Question.has_feet_tape(self) -> Bool { @is_in_feet and not @is_mark() }

pub fn Question.kerf(self) -> Kerf {
  if @task is :add_saw(saw) | :mark_next(saw) { saw.kerf } else { 0 }
}

// Every answer is a length of board. For a mark, that's from the board's end to the pencil.
pub fn Question.right_answer(self) -> Length {
  // No question is impossible to get right.
  claim @allows(result)

  if @is_mark() { @piece } else { @piece + @kerf() }
}

// No piece has a length of nothing, and a pencil can't leave the board.
pub fn Question.allows(self, answer: Int) -> Bool {
  0 < answer <= if @is_mark() { stock } else { length.longest }
}

// A short piece can't be stretched, so it's all scrap. A long one only loses what's trimmed off.
pub fn Question.waste(self, answer: Length) -> Length {
  claim if answer < @right_answer() { result == answer }
  claim if @right_answer() <= answer <= stock { result + @right_answer() == answer }

  // A right cut costs nothing, no miss is free, and no miss costs more than its board.
  claim if answer > 0 { (result == 0) == (answer == @right_answer()) }
  claim result <= stock

  if answer < @right_answer() { answer } else { min(answer, stock) - @right_answer() }
}
