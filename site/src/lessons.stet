// What the drill promises over several questions in a row. Nothing here runs.
import ./drill { Drill }
import ./length { Length }
import ./slips { Skill }

// Wherever a hand is in the drill, a miss with one explanation brings labels for that trouble. They
// stay for two right answers, which earn nothing. Then that skill is asked on a bare tape, where a
// right answer earns its notch.
pub proof fn two_lessons_then_a_bare_tape(
  drill: Drill,
  miss: Length,
  trouble: Skill,
  seeds: (Int, Int, Int, Int),
) {
  require drill.answer is none and trouble.alone_explains(drill.question, miss)

  claim if after(drill, miss, seeds.0) returns first
      and after(first, first.question.right_answer(), seeds.1) returns second
      and after(second, second.question.right_answer(), seeds.2) returns bare
      and after(bare, bare.question.right_answer(), seeds.3) returns done {
    first.labels() == trouble
      and second.labels() == trouble
      and identical(bare.mastery, first.mastery)
      and bare.labels() is none
      and bare.skill == trouble
      and done.mastery.notches(trouble) == min(first.mastery.notches(trouble) + 1, 3)
      and done.purpose == :practice
  }
}

// The drill at its next question.
fn after(drill: Drill, answer: Length, seed: Int) -> Drill {
  var next = drill
  next.submit(answer)
  next.advance(seed)
  next
}
