// What the tests in drill/ share.
import ./helpers { cut_at, on_order, size }
import ./order { Order }

// A drill that's waiting on this work, for a hand with these notches in the six skills. Only this
// module can set a drill's fields, so the other tests get theirs from here.
pub fn waiting_on(
  work: Work,
  skill: Skill,
  purpose: Purpose = :practice,
  notches: [Int] = [0; 6],
  requirements: Requirement = :unknown,
) -> Drill {
  var mastery = Mastery()
  for at, earned in Skill.all {
    for _ in 0..notches[at] { mastery.add_notch(earned) }
  }

  Drill { work, skill, purpose, mastery, eighths: requirements, orders: requirements }
}

fn answer_right(edit drill: Drill) {
  drill.submit(drill.work.right_answer())
  drill.advance(drill.number)
}

fn after_cutting(order: Order, positions: Str) -> Drill {
  var drill = on_order(order, notches: 1)
  drill.submit(cut_at(order, positions))
  drill
}

fn all_notches(drill: Drill) -> List<Int> {
  Skill.all.map(skill => Int(drill.mastery.notches(skill)))
}

type Move = right | slip(Slip) | guess(Length) | show_labels | go_on | take_order | try_again

// Answers each try in turn, and leaves the last verdict showing.
fn answer_tries(edit drill: Drill, answers: [Str]) {
  for answer in answers {
    if drill.entry() is some(miss) { drill.try_again(miss) }
    expect drill.answer is none
    drill.submit([size(answer)])
  }
}

fn marks_even_ticks(question: Question) -> Bool {
  question.task == :mark and question.piece % 2 == 0 and question.piece % 16 != 0
}
