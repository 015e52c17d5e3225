// What the drill promises over several questions in a row. Nothing here runs.
import ./drill { Drill }
import ./length { Length }
import ./slips { Skill }

// Wherever a hand is in the drill, a miss with one explanation brings labels for that trouble. They
// stay for two right answers, which earn nothing. Then that skill is asked on a bare tape, where a
// right answer earns its notch.
pub proof fn two_lessons_then_a_bare_tape(
  drill: Drill,
  miss: Length,
  trouble: Skill,
  seeds: (Int, Int, Int, Int),
) {
  require drill.answer is none and trouble.alone_explains(drill.question, miss)

  claim if after(drill, miss, seeds.0) returns first
      and after(first, first.question.right_answer(), seeds.1) returns second
      and after(second, second.question.right_answer(), seeds.2) returns bare
      and after(bare, bare.question.right_answer(), seeds.3) returns done {
    first.labels() == trouble
      and second.labels() == trouble
      and identical(bare.mastery, first.mastery)
      and bare.labels() is none
      and bare.skill == trouble
      and done.mastery.notches(trouble) == min(first.mastery.notches(trouble) + 1, 3)
      and done.purpose == :practice
  }
}

// No miss gets a hand out of his lessons. They start again at once, or else after one tiebreak,
// however that's answered. They're for the same trouble, unless an answer pointed to another.
pub proof fn no_miss_ends_lessons(drill: Drill, miss: Length, next: Length, seeds: (Int, Int)) {
  require drill.purpose is :first_lesson | :last_lesson | :recheck and drill.answer is none
  require drill.question.allows(miss) and miss != drill.question.right_answer()

  claim if after(drill, miss, seeds.0) returns then {
    if then.purpose != :tiebreak {
      then.purpose == :first_lesson
        and (then.skill == drill.skill or then.skill.alone_explains(drill.question, miss))
    } else if then.question.allows(next) and after(then, next, seeds.1) returns last {
      last.purpose == :first_lesson
        and (last.skill == drill.skill or last.skill.alone_explains(then.question, next))
    }
  }

  // One tiebreak never leads to another.
  prove if after(drill, miss, seeds.0) returns then and then.purpose == :tiebreak {
    slips.suspects(then.question, next).size <= 1
  }
}

// The drill at its next question.
fn after(drill: Drill, answer: Length, seed: Int) -> Drill {
  var next = drill
  next.submit(answer)
  next.advance(seed)
  next
}
