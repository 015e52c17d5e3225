// When a miss has several explanations, this finds a question that tells them apart.
import random { Rng }
import ./length { Length, inch }
import ./order { Item, Order }
import ./question { Piece, Question, Start, Task }
import ./slips { Skill, Slip }

// Returns the first proposal that separates the explanations, or else a question that always does.
pub fn choose(missed: Question, answer: Length, proposals: [Question]) -> Question {
  claim separates(result, missed, answer)
  claim leaves_no_tie(result)
  claim if every proposal in proposals { tests_as_much(proposal, missed) } {
    tests_as_much(result, missed)
  }

  for proposal in proposals {
    if tells_apart(proposal, missed, answer) { return proposal }
  }

  standby(missed)
}

// Whichever slip was behind the miss, making it again gives a wrong answer that its own skill
// explains and no other does.
pub spec fn separates(question: Question, missed: Question, answer: Length) -> Bool {
  every slip: Slip {
    if slip.answer_to(missed) == answer {
      slip.answer_to(question) is some(again)
        and every skill: Skill { skill.explains(question, again) == (skill == slip.skill) }
    }
  }
}

// Whatever the answer is, it has one explanation at most.
pub spec fn leaves_no_tie(question: Question) -> Bool {
  every answer: Length {
    every one: Skill {
      every other: Skill {
        if one.explains(question, answer) and other.explains(question, answer) { one == other }
      }
    }
  }
}

// A right answer to a tiebreak earns a notch for the skill that was asked, so it has to test that.
pub spec fn tests_as_much(question: Question, missed: Question) -> Bool {
  every skill: Skill {
    if skill.is_tested_by(missed) { skill.is_tested_by(question) }
  }
}

// No answer to a clear question has two explanations.
fn is_clear(question: Question) -> Bool {
  claim if result { leaves_no_tie(question) }

  Slip.all.all(slip => Slip.all.all(other => not are_confused(question, slip, other)))
}

fn are_confused(question: Question, slip: Slip, other: Slip) -> Bool {
  answer = slip.answer_to(question) else return false
  slip.skill != other.skill and other.answer_to(question) == answer
}

fn tempts_again(question: Question, missed: Question, answer: Length) -> Bool {
  Slip.all.all(slip => slip.answer_to(missed) != answer or slip.answer_to(question) is not none)
}

// Only the chain saw is wide enough that half of it can't be taken for a miscounted tick.
fn task_after(missed: Question) -> Task {
  match missed.task {
    :add_saw(_) => :add_saw(:chain)
    :mark_next(_) => :mark_next(:chain)
    else => missed.task
  }
}

fn standby(missed: Question) -> Question {
  Question {
    task: task_after(missed),
    piece: 26 * inch + 4,
    start_inch: 3,
    is_in_feet: missed.is_in_feet,
  }
}

// Questions that look like the missed one, so that the same habit is likely to show itself.
pub fn proposals(missed: Question, edit rng: Rng) -> List<Question> {
  claim every proposal in result { tests_as_much(proposal, missed) }

  // For some misses few are clear, so it takes this many to keep the standby rare.
  var found = List<Question>()
  for _ in 0..200 {
    start_inch = if missed.start_inch == 0 { 0 } else { rng.between(2, 4) }
    piece = rng.between(13, 45) * inch + rng.between(1, 15)
    found.push(Question { ..missed, task: task_after(missed), piece, start_inch })
  }

  found
}

// After a miss on one piece of an order, finds a two-piece order that separates its explanations.
// A habit may show on either piece, so neither can leave a tie.
pub fn choose_order(missed: Question, answer: Length, proposals: [Order]) -> Order {
  require missed.task == :mark or (missed.task is :mark_next(_) and missed.start_inch == 0)

  claim order_separates(result, missed, answer)

  // Whichever slips he makes, he gets a verdict and not advice.
  claim every one: Slip {
    every other: Slip {
      result.allows([cut_with(one, result.question(0)), cut_with(other, result.question(1))])
    }
  }

  for proposal in proposals {
    if will_do(proposal, missed, answer) { return proposal }
  }

  order = standby_order(missed)
  prove will_do(order, missed, answer)
  order
}

fn will_do(order: Order, missed: Question, answer: Length) -> Bool {
  claim if result { order_separates(order, missed, answer) }

  is_short(order)
    and is_clear(order.question(0))
    and is_clear(order.question(1))
    and tells_apart(order.question(counterpart(missed)), missed, answer)
}

fn tells_apart(question: Question, missed: Question, answer: Length) -> Bool {
  claim if result { separates(question, missed, answer) }

  is_clear(question) and tempts_again(question, missed, answer)
}

fn standby_order(missed: Question) -> Order {
  claim is_short(result) and is_clear(result.question(0)) and is_clear(result.question(1))

  two_pieces(missed, 25 * inch + 4, 26 * inch + 4, 3)
}

pub spec fn order_separates(order: Order, missed: Question, answer: Length) -> Bool {
  order.items.size == 2
    and separates(order.question(counterpart(missed)), missed, answer)
    and leaves_no_tie(order.question(0))
    and leaves_no_tie(order.question(1))
}

spec fn cut_with(slip: Slip, question: Question) -> Length {
  slip.answer_to(question) else question.right_answer()
}

fn is_short(order: Order) -> Bool {
  order.items is [first, second] and first.piece < 29 * inch and second.piece < 29 * inch
}

// The piece of a tiebreak that's like the missed one, in being first or in following a cut.
fn counterpart(missed: Question) -> Int {
  if missed.task == :mark { 0 } else { 1 }
}

fn two_pieces(missed: Question, first: Piece, second: Piece, start_inch: Start) -> Order {
  require first < 29 * inch and second < 29 * inch

  items: List<Item> = [
    Item { piece: first, is_in_feet: missed.is_in_feet },
    Item { piece: second, is_in_feet: missed.is_in_feet },
  ]
  Order { saw: :chain, items, start_inch }
}

// Orders that are written like the missed piece, and start at the hook just when its order did.
pub fn order_proposals(order: Order, missed: Question, edit rng: Rng) -> List<Order> {
  var found = List<Order>()
  for _ in 0..400 {
    start_inch = if order.start_inch == 0 { 0 } else { rng.between(2, 4) }
    first = rng.between(13, 28) * inch + rng.between(1, 15)
    second = rng.between(13, 28) * inch + rng.between(1, 15)
    found.push(two_pieces(missed, first, second, start_inch))
  }

  found
}
