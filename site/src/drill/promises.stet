// What `Drill.advance` promises, of the drill before and after it, and then the terms that the
// drill's claims share. Nothing here runs.
part of drill

// A miss that fits two explanations prompts a question that separates them.
spec fn separates_explanations(before: Drill, after: Drill) -> Bool {
  if before.cut() is some(cut) {
    every one: Skill {
      every other: Skill {
        if one != other
            and one.explains(cut.question, cut.answer)
            and other.explains(cut.question, cut.answer) {
          after.purpose == :tiebreak and separates(after.work, before.work, cut)
        }
      }
    }
  }
}

// One tiebreak is enough for a miss, however it's answered.
spec fn needs_one_tiebreak(before: Drill, after: Drill) -> Bool {
  if before.answer is not none and after.purpose == :tiebreak {
    leaves_no_tie(after.work)
      and after.skill == before.skill
      and after.interrupts_lessons
        == (before.purpose is :first_lesson | :last_lesson | :recheck
          or (before.purpose == :tiebreak and before.interrupts_lessons))
  }
}

// No earlier miss is left waiting, other than behind a tiebreak.
spec fn leaves_no_miss_waiting(before: Drill, after: Drill) -> Bool {
  if before.answer is not none and (after.purpose != :tiebreak or before.misses.is_empty()) {
    after.misses.is_empty()
  }
}

// A miss with one explanation is followed by labels for that trouble, once no tiebreak is due.
spec fn teaches_the_trouble(before: Drill, after: Drill) -> Bool {
  if before.cut() is some(cut) and cut.suspects() is [culprit] and not before.owes_tiebreak() {
    after.has_labels and after.skill == culprit and after.purpose == :first_lesson
  }
}

// So is the latest that he has tried again, if the present answer points to nothing.
spec fn teaches_an_earlier_trouble(before: Drill, after: Drill) -> Bool {
  if before.cut() is some(cut)
      and cut.suspects().is_empty()
      and not before.owes_tiebreak()
      and before.misses.last() is some(miss)
      and miss.suspects() is [culprit] {
    after.has_labels and after.skill == culprit and after.purpose == :first_lesson
  }
}

// Ticks that he halved on an earlier try bring eighths, even if he has doubled them since.
spec fn answers_halving_with_eighths(before: Drill, after: Drill) -> Bool {
  if before.answer is not none and after.purpose == :first_lesson and after.skill == :sixteenths {
    every miss in before.misses {
      if is_halved(miss.deciding()) { after.fractions == :eighths }
    }
  }
}

// Only a lesson starts with its labels on.
spec fn labels_only_lessons(before: Drill, after: Drill) -> Bool {
  if before.answer is not none {
    after.has_labels == (after.purpose is :first_lesson | :last_lesson)
  }
}

// However often he tries, only a recheck that's right at once gets him out of his lessons.
spec fn ends_lessons_by_a_recheck(before: Drill, after: Drill) -> Bool {
  if before.is_in_lessons() and not after.is_in_lessons() {
    before.purpose == :recheck
      and before.attempt == 1
      and before.answer == before.work.right_answer()
  }
}

// A hand who's held back is asked for just what he needs, which is the mark and then an order.
spec fn asks_for_what_is_owed(before: Drill, after: Drill) -> Bool {
  if before.answer is not none and after.purpose == :practice and after.is_held_back() {
    if after.eighths == :passed {
      after.work is :order(_)
    } else {
      after.work is :single(question) and question.task == :mark and question.piece % 4 == 2
    }
  }
}

// Once it has two notches, the saw's width asks for an order until he has filled one.
spec fn asks_for_the_order_when_due(before: Drill, after: Drill) -> Bool {
  if before.answer is not none and after.purpose == :practice {
    (after.work is :order(_))
      == (after.skill == :saw and after.mastery.notches(:saw) >= 2 and after.orders != :passed)
  }
}

// An order is on offer just when practice comes next, so it's no way out of anything else.
spec fn offers_orders_for_practice(before: Drill, after: Drill) -> Bool {
  before.can_take_order() == (before.answer is not none and after.purpose == :practice)
}

// When there's nothing to blame, a right answer moves the lessons on and a miss restarts them.
// They also restart after a tiebreak that interrupted them. Outside of lessons, practice goes on.
spec fn takes_the_next_step(before: Drill, after: Drill) -> Bool {
  if before.cut() is some(cut) and cut.suspects().is_empty() and before.misses.is_empty() {
    match (before.purpose, cut.is_right() and before.attempt == 1) {
      (:tiebreak, _) if before.interrupts_lessons =>
        after.purpose == :first_lesson and after.skill == before.skill
      (:practice | :tiebreak, _) | (:recheck, true) => after.purpose == :practice
        and after.skill
          == (if not after.is_held_back() {
            after.mastery.skill_after(before.skill)
          } else if after.eighths == :passed {
            :saw
          } else {
            :sixteenths
          })
      (:first_lesson, true) => after.purpose == :last_lesson and after.skill == before.skill
      (:last_lesson, true) => after.purpose == :recheck and after.skill == before.skill
      (_, false) => after.purpose == :first_lesson and after.skill == before.skill
    }
  }
}

// After an order, a tiebreak is a two-piece order, and so is a lesson or a recheck on the saw's
// width. Its other lessons are single marks. After a single question, none of those is an order.
spec fn follows_the_miss_in_kind(before: Drill, after: Drill) -> Bool {
  if before.cause() is some(cause) and after.purpose != :practice {
    if (if after.purpose == :tiebreak { cause.work } else { before.work }) is :single(_) {
      after.work is :single(_)
    } else if after.purpose == :tiebreak or after.skill == :saw {
      after.work is :order(order) and order.items.size == 2
    } else {
      after.work is :single(question) and question.task == :mark
    }
  }
}

spec fn Drill.breaks_tie(self, cut: Cut) -> Bool {
  @purpose == :tiebreak
    and @tie is some(tie)
    and tie.deciding() == cut
    and separates(@work, tie.work, cut)
}

// This tiebreak is of the same kind as the missed work, and tells the cut's explanations apart.
spec fn separates(next: Work, missed: Work, cut: Cut) -> Bool {
  match next {
    :single(question) =>
      missed is :single(_) and tiebreak.separates(question, cut.question, cut.answer)
    :order(order) =>
      missed is :order(_) and tiebreak.order_separates(order, cut.question, cut.answer)
  }
}

spec fn leaves_no_tie(work: Work) -> Bool {
  opaque
  every at in 0..work.size() { tiebreak.leaves_no_tie(work.question(at)) }
}

// The question tests the skill that it's for, as do any misses that a tiebreak may be drawn from.
spec fn Drill.tests_its_skill(self) -> Bool {
  @work.tests(@skill) and every miss in @misses { miss.work.tests(@skill) }
}

// A lesson or a recheck on sixteenths can be missed by doubling, and on eighths by halving too.
pub spec fn Drill.keeps_to_its_fractions(self) -> Bool {
  if @purpose is not :practice | :tiebreak and @skill == :sixteenths {
    shows_mix_up(@work, @fractions)
  }
}

spec fn shows_mix_up(work: Work, fractions: Fractions) -> Bool {
  work is :single(question)
    and Slip.ticks_doubled.answer_to(question) is not none
    and (fractions != :eighths or Slip.ticks_halved.answer_to(question) is not none)
}

spec fn is_halved(cut: Cut) -> Bool { Slip.ticks_halved.answer_to(cut.question) == cut.answer }
