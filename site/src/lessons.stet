// What the drill promises over several questions in a row. Nothing here runs.
import ./drill { Drill }
import ./length { Length }
import ./order { Order, Place }
import ./slips { Skill, Slip }
import ./tiebreak
import ./work { Cut, Work }

// Wherever a hand is in the drill, a miss with one explanation brings labels for that trouble. They
// stay for two right answers, which earn nothing. Then that skill is asked on a bare tape, where a
// right answer earns its notch. Only a tiebreak for an earlier try comes before all that.
pub proof fn two_lessons_then_a_bare_tape(
  drill: Drill,
  miss: [Length],
  trouble: Skill,
  seeds: (Int, Int, Int, Int),
) {
  require drill.answer is none and drill.work.allows(miss) and blames(drill.work, miss, trouble)
  require not drill.owes_tiebreak()

  claim if after(drill, miss, seeds.0) returns first
      and after(first, first.work.right_answer(), seeds.1) returns second
      and after(second, second.work.right_answer(), seeds.2) returns bare
      and after(bare, bare.work.right_answer(), seeds.3) returns done {
    first.labels() == trouble
      and second.labels() == trouble
      and identical(bare.mastery, first.mastery)
      and bare.labels() is none
      and bare.skill == trouble
      and done.mastery.notches(trouble) == min(first.mastery.notches(trouble) + 1, 3)
      and done.purpose == :practice
  }

  one_explanation_brings_a_lesson(drill, miss, trouble, seeds.0)
  if after(drill, miss, seeds.0) returns first {
    right_answer_moves_lessons_on(first, seeds.1)
    if after(first, first.work.right_answer(), seeds.1) returns second {
      right_answer_moves_lessons_on(second, seeds.2)
      if after(second, second.work.right_answer(), seeds.2) returns bare {
        right_answer_moves_lessons_on(bare, seeds.3)
      }
    }
  }
}

proof fn one_explanation_brings_a_lesson(drill: Drill, miss: [Length], trouble: Skill, seed: Int) {
  require drill.answer is none and drill.work.allows(miss) and blames(drill.work, miss, trouble)
  require not drill.owes_tiebreak()

  claim if after(drill, miss, seed) returns next {
    is_fresh(next) and next.purpose == :first_lesson and next.skill == trouble
  }
}

proof fn right_answer_moves_lessons_on(drill: Drill, seed: Int) {
  require is_fresh(drill) and drill.purpose is :first_lesson | :last_lesson | :recheck

  claim if after(drill, drill.work.right_answer(), seed) returns next {
    if drill.purpose == :recheck {
      next.purpose == :practice
        and next.mastery.notches(drill.skill) == min(drill.mastery.notches(drill.skill) + 1, 3)
    } else {
      is_fresh(next)
        and next.purpose == (if drill.purpose == :first_lesson { :last_lesson } else { :recheck })
        and next.skill == drill.skill
        and identical(next.mastery, drill.mastery)
    }
  }
}

// The question has just come up, and no miss is waiting behind it.
spec fn is_fresh(drill: Drill) -> Bool {
  drill.answer is none
    and drill.attempt == 1
    and drill.misses.is_empty()
    and drill.has_labels == (drill.purpose is :first_lesson | :last_lesson)
}

// Wherever a hand is in the drill, a recheck that comes three questions later has none of their
// right lengths. This doesn't rely on the cut list remembering them.
pub proof fn no_recheck_from_memory(
  drill: Drill,
  answers: (List<Length>, List<Length>, List<Length>),
  seeds: (Int, Int, Int),
) {
  require drill.answer is none and drill.work.allows(answers.0)

  claim if after(drill, answers.0, seeds.0) returns second
      and second.work.allows(answers.1)
      and after(second, answers.1, seeds.1) returns third
      and third.work.allows(answers.2)
      and after(third, answers.2, seeds.2) returns last
      and last.purpose == :recheck {
    last.work.is_unlike(drill.work)
      and last.work.is_unlike(second.work)
      and last.work.is_unlike(third.work)
  }

  remembers_one_more(drill, answers.0, seeds.0)
  if after(drill, answers.0, seeds.0) returns second and second.work.allows(answers.1) {
    remembers_one_more(second, answers.1, seeds.1)
    if after(second, answers.1, seeds.1) returns third and third.work.allows(answers.2) {
      remembers_one_more(third, answers.2, seeds.2)
    }
  }
}

// Each question goes on the end of the cut list, and the last three are never dropped.
proof fn remembers_one_more(drill: Drill, answer: [Length], seed: Int) {
  require drill.answer is none and drill.work.allows(answer)

  claim if after(drill, answer, seed) returns next {
    next.answer is none and asked(next, 1) == drill.work and every back in 1..=2 {
      if asked(drill, back) is some(work) { asked(next, back + 1) == work }
    }
  }

  claim if after(drill, answer, seed) returns next and next.purpose == :recheck {
    every back in 1..=3 {
      if asked(next, back) is some(work) { next.work.is_unlike(work) }
    }
  }
}

// What was asked this many questions ago, if it's just as far from the end of the cut list.
spec fn asked(drill: Drill, back: Int) -> Work? {
  entry = try drill.entries.get(drill.entries.size - back)
  if entry.number == drill.number - back { entry.work } else { none }
}

// No miss gets a hand out of his lessons. They start again at once, or else after one tiebreak,
// however that's answered. They're for the same trouble, unless an answer pointed to another.
// `Drill.advance` has the claim for a hand with misses from earlier tries.
pub proof fn no_miss_ends_lessons(drill: Drill, miss: [Length], next: [Length], seeds: (Int, Int)) {
  require drill.purpose is :first_lesson | :last_lesson | :recheck and drill.answer is none
  require drill.work.allows(miss) and miss != drill.work.right_answer() and drill.misses.is_empty()

  claim if after(drill, miss, seeds.0) returns then {
    if then.purpose != :tiebreak {
      then.purpose == :first_lesson
        and (then.skill == drill.skill or blames(drill.work, miss, then.skill))
    } else if then.work.allows(next) and after(then, next, seeds.1) returns last {
      last.purpose == :first_lesson
        and (last.skill == drill.skill or blames(then.work, next, last.skill))
    }
  }

  // One tiebreak never leads to another.
  prove if after(drill, miss, seeds.0) returns then
      and then.purpose == :tiebreak
      and then.work.allows(next) {
    then.work.deciding(next).suspects().size <= 1
  } by {
    if after(drill, miss, seeds.0) returns then
        and then.purpose == :tiebreak
        and then.work.allows(next) {
      one_suspect_at_most(then.work.deciding(next))
    }
  }
}

proof fn one_suspect_at_most(cut: Cut) {
  require tiebreak.leaves_no_tie(cut.question)

  claim cut.suspects().size <= 1
}

// A mix-up in counting the ticks brings lessons on which it would miss again. However he answers,
// and however often they start again, that stays so until they end or turn to another trouble.
pub proof fn lessons_keep_to_the_mix_up(drill: Drill, mix_up: Slip, answer: [Length], seed: Int) {
  require mix_up is :ticks_doubled | :ticks_halved
  require drill.answer is none and drill.work.allows(answer)

  claim if after(drill, answer, seed) returns next {
    cut = drill.work.deciding(answer)
    if mix_up.answer_to(cut.question) == cut.answer
        and blames(drill.work, answer, :sixteenths)
        and not drill.owes_tiebreak() {
      next.purpose == :first_lesson and is_teaching(next, mix_up)
    }
  }

  claim if is_teaching(drill, mix_up) and after(drill, answer, seed) returns next {
    next.purpose == :practice or next.skill != :sixteenths or is_teaching(next, mix_up)
  }

  // A redrawn question is no easier.
  claim if is_teaching(drill, mix_up) and redrawn(drill, seed) returns next {
    is_teaching(next, mix_up)
  }

  if blames(drill.work, answer, :sixteenths) and not drill.owes_tiebreak() {
    one_explanation_brings_a_lesson(drill, answer, :sixteenths, seed)
  }
}

// However the rest of an order is laid out, one line that leaves no room for the saw spoils it. So
// that answer doesn't clear him, and since no single question stands in for an order, nothing does.
pub proof fn no_room_never_clears(drill: Drill, lines: [Place?], at: Int, seed: Int) {
  require drill.orders != :passed and not drill.is_cleared()

  claim if drill.work is :order(order)
      and 0 < at < lines.size == order.items.size
      and lines[at - 1] is some(before)
      and lines[at] is some(line)
      and line - before <= order.items[at].piece
      and order.cut(lines) returns lengths
      and after(drill, lengths, seed) returns next {
    next.orders != :passed and not next.is_cleared()
  }
}

// This is a lesson or a recheck that the mix-up would miss, or else a tiebreak among them.
spec fn is_teaching(drill: Drill, mix_up: Slip) -> Bool {
  drill.skill == :sixteenths
    and drill.purpose != :practice
    and (mix_up != :ticks_halved or drill.fractions == :eighths)
    and (drill.purpose == :tiebreak or mix_up.answer_to(drill.work.first()) is not none)
}

// The first wrong piece has this explanation, and no other.
spec fn blames(work: Work, answer: [Length], trouble: Skill) -> Bool {
  cut = work.deciding(answer)
  trouble.alone_explains(cut.question, cut.answer)
}

fn redrawn(drill: Drill, seed: Int) -> Drill {
  var next = drill
  _ = next.redraw(seed)
  next
}

// The drill at its next question.
fn after(drill: Drill, answer: [Length], seed: Int) -> Drill {
  var next = drill
  next.submit(answer)
  next.advance(seed)
  next
}
