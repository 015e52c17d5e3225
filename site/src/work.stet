// What's asked at the bench, which is a single question or an order. An answer to either has a
// length for each piece.
import ./length { Length }
import ./order { Order }
import ./question { Kerf, Question, stock }
import ./slips { Skill }

// One piece, and the length that he gave it.
pub data Cut { question: Question, answer: Length }

pub fn Cut.is_right(self) -> Bool { @answer == @question.right_answer() }

pub fn Cut.waste(self) -> Length { @question.waste(@answer) }

pub fn Cut.suspects(self) -> List<Skill> { slips.suspects(@question, @answer) }

pub type Work = single(Question) | order(Order)

pub fn Work.size(self) -> Int {
  match self {
    :single(_) => 1
    :order(order) => order.items.size
  }
}

pub fn Work.question(self, at: Int) -> Question {
  require 0 <= at < @size()

  match self {
    :single(question) => question
    :order(order) => order.question(at)
  }
}

// This is the only piece, unless it's an order.
pub fn Work.first(self) -> Question { @question(0) }

pub fn Work.kerf(self) -> Kerf { @question(@size() - 1).kerf() }

pub fn Work.right_answer(self) -> List<Length> {
  // No order is impossible to fill.
  claim @allows(result)

  List.filled_by(@size(), at => @question(at).right_answer())
}

pub fn Work.allows(self, answer: [Length]) -> Bool {
  match self {
    :single(question) => answer.size == 1 and question.allows(answer[0])
    :order(order) => order.allows(answer)
  }
}

// All that's asked of a saved answer, since a single one never had to be on the board.
pub fn Work.fits(self, answer: [Length]) -> Bool {
  if self is :single(_) { answer.size == 1 } else { @allows(answer) }
}

pub fn Work.cut(self, answer: [Length], at: Int) -> Cut {
  require answer.size == @size() and 0 <= at < @size()

  Cut { question: @question(at), answer: answer[at] }
}

// Which piece is the first that's wrong.
fn Work.first_miss(self, answer: [Length]) -> Int? {
  require answer.size == @size()

  claim (result is none) == (answer == @right_answer())
  claim if result is some(at) {
    0 <= at < @size()
      and answer[at] != @question(at).right_answer()
      and every earlier in 0..at { answer[earlier] == @question(earlier).right_answer() }
  }

  for at in 0..@size() {
    if not @cut(answer, at).is_right() { return at }
  }

  none
}

// Which piece an answer is explained by. One bad line can spoil two pieces, so that's the first
// wrong one. A right answer goes by its first piece.
pub fn Work.deciding_piece(self, answer: [Length]) -> Int {
  require answer.size == @size()

  @first_miss(answer) else 0
}

// The cut that an answer is explained by.
pub fn Work.deciding(self, answer: [Length]) -> Cut {
  require answer.size == @size()

  claim result.is_right() == (answer == @right_answer())
  claim if @first_miss(answer) is some(at) {
    result.question == @question(at) and result.answer == answer[at]
  }

  @cut(answer, @deciding_piece(answer))
}

pub fn Work.waste(self, answer: [Length]) -> Size {
  require @fits(answer)

  // A right answer wastes nothing, no miss is free, and no miss costs more than its board.
  claim if @allows(answer) { (result == 0) == (answer == @right_answer()) }
  claim result <= stock

  // Of an order, only the scrap goes in the bin, and not the sawdust or what's left.
  claim match self {
    :single(question) => result == question.waste(answer[0])
    :order(order) => result == order.totals(answer).scrap
  }

  match self {
    :single(question) => question.waste(answer[0])
    :order(order) => order.totals(answer).scrap
  }
}

pub fn Work.repeats(self, earlier: Work) -> Bool {
  claim result == not @is_unlike(earlier)

  shown = earlier.right_answer()
  @right_answer().any(length => shown.has(length))
}

// No piece of the one has the right length of any piece of the other.
pub spec fn Work.is_unlike(self, other: Work) -> Bool {
  opaque
  every at in 0..@size() {
    every other_at in 0..other.size() {
      @question(at).right_answer() != other.question(other_at).right_answer()
    }
  }
}

// Trouble with this skill could make someone miss it. An order is only asked for the saw's width.
pub spec fn Work.tests(self, skill: Skill) -> Bool {
  match self {
    :single(question) => skill.is_tested_by(question)
    :order(order) => skill == :saw and skill.is_tested_by(order.question(1))
  }
}
