// What comes after a verdict: practice, a tiebreak, a lesson or a recheck.
part of drill

// What a question is to be, before it's drawn.
data Plan {
  number: Int,
  purpose: Purpose,
  skill: Skill,
  // The miss that a tiebreak is for.
  tie: Entry? = none,
  fractions: Fractions = :mixed,
  // If it's for the saw's width, it's an order even when none is due.
  wants_order: Bool = false,
}

// Goes on to the next question, once this one has been answered.
pub fn Drill.advance(edit self, seed: Int) {
  // A miss that fits two explanations prompts a question that separates them.
  claim if old @cut() is some(cut) {
    every one: Skill {
      every other: Skill {
        if one != other
            and one.explains(cut.question, cut.answer)
            and other.explains(cut.question, cut.answer) {
          @purpose == :tiebreak and separates(@work, old @work, cut)
        }
      }
    }
  }

  // An order is on offer just when practice comes next, so it's no way out of anything else.
  claim old @can_take_order() == (old @answer is not none and @purpose == :practice)

  // One tiebreak is enough for a miss, however it's answered.
  claim if old @answer is not none and @purpose == :tiebreak {
    leaves_no_tie(@work)
      and @skill == old @skill
      and @interrupts_lessons
        == (old @purpose is :first_lesson | :last_lesson | :recheck
          or (old @purpose == :tiebreak and old @interrupts_lessons))
  }

  // A miss that fits just one is followed by labels for that trouble, once no tiebreak is due.
  claim if old @cut() is some(cut) and cut.suspects() is [culprit] and not old @owes_tiebreak() {
    @has_labels and @skill == culprit and @purpose == :first_lesson
  }

  // So is the latest that he has tried again, if the present answer points to nothing.
  claim if old @cut() is some(cut)
      and cut.suspects().is_empty()
      and not old @owes_tiebreak()
      and (old @misses).last() is some(miss)
      and miss.suspects() is [culprit] {
    @has_labels and @skill == culprit and @purpose == :first_lesson
  }

  // No earlier miss is left waiting, other than behind a tiebreak.
  claim if old @answer is not none and (@purpose != :tiebreak or (old @misses).is_empty()) {
    @misses.is_empty()
  }

  // However often he tries, only a recheck that's right at once gets him out of his lessons.
  claim if old @is_in_lessons() and not @is_in_lessons() {
    old @purpose == :recheck and old @attempt == 1 and old @answer == (old @work).right_answer()
  }

  // When there's nothing to blame, a right answer moves the lessons on and a miss restarts them.
  // They also restart after a tiebreak that interrupted them. Outside of lessons, practice goes on.
  claim if old @cut() is some(cut) and cut.suspects().is_empty() and (old @misses).is_empty() {
    match (old @purpose, cut.is_right() and old @attempt == 1) {
      (:tiebreak, _) if old @interrupts_lessons =>
        @purpose == :first_lesson and @skill == old @skill
      (:practice | :tiebreak, _) | (:recheck, true) => @purpose == :practice
        and @skill
          == (if not @is_held_back() {
            @mastery.skill_after(old @skill)
          } else if @eighths == :passed {
            :saw
          } else {
            :sixteenths
          })
      (:first_lesson, true) => @purpose == :last_lesson and @skill == old @skill
      (:last_lesson, true) => @purpose == :recheck and @skill == old @skill
      (_, false) => @purpose == :first_lesson and @skill == old @skill
    }
  }

  // A question really tests the skill that it's for, so no notch is earned on some other kind.
  claim if old @tests_its_skill() { @tests_its_skill() }

  // After an order, a tiebreak is a two-piece order, and so is a lesson or a recheck on the saw's
  // width. Its other lessons are single marks. After a single question, none of those is an order.
  claim if old @cause() is some(cause) and @purpose != :practice {
    if (if @purpose == :tiebreak { cause.work } else { old @work }) is :single(_) {
      @work is :single(_)
    } else if @purpose == :tiebreak or @skill == :saw {
      @work is :order(order) and order.items.size == 2
    } else {
      @work is :single(question) and question.task == :mark
    }
  }

  claim if old @answer is not none { @keeps_to_its_fractions() }

  // Ticks that he halved on an earlier try bring eighths, even if he has doubled them since.
  claim if old @answer is not none and @purpose == :first_lesson and @skill == :sixteenths {
    every miss in old @misses {
      if is_halved(miss.deciding()) { @fractions == :eighths }
    }
  }

  // A hand who's held back is asked for just what he needs, which is the mark and then an order.
  claim if old @answer is not none and @purpose == :practice and @is_held_back() {
    if @eighths == :passed {
      @work is :order(_)
    } else {
      @work is :single(question) and question.task == :mark and question.piece % 4 == 2
    }
  }

  // Once it has two notches, the saw's width asks for an order until he has filled one.
  claim if old @answer is not none and @purpose == :practice {
    (@work is :order(_)) == (@skill == :saw and @mastery.notches(:saw) >= 2 and @orders != :passed)
  }

  // Only a lesson starts with its labels on.
  claim if old @answer is not none { @has_labels == (@purpose is :first_lesson | :last_lesson) }

  // A question can't be skipped, and going on earns and costs nothing.
  claim if old @answer is none { identical(self, old self) }
  claim @answer is none and identical(@mastery, old @mastery) and @scrap == old @scrap

  cause = @cause() else return
  plan = @plan_after(cause)
  prove (plan.purpose == :tiebreak) == cause.is_tie()
  prove every miss in @open_misses() {
    if miss.is_tie() { plan.purpose == :tiebreak }
  }

  prove if @tests_its_skill() {
    every miss in @open_misses() { miss.work.tests(@skill) }
  }

  prove if @cut() is some(present) and present.suspects().size > 1 {
    present == cause.deciding() and cause.work == @work
  }

  go_on(edit self, plan, seed)
}

// He has answered, and no tiebreak, lesson or recheck is due.
pub fn Drill.can_take_order(self) -> Bool {
  @cause() is some(cause) and @step_after(cause.deciding()).0 == :practice
}

// Goes on to an order, in place of whatever practice would have asked.
pub fn Drill.take_order(edit self, seed: Int) {
  claim if old @can_take_order() {
    @work is :order(_) and @skill == :saw and @purpose == :practice and @answer_would_count()
  } else {
    identical(self, old self)
  }

  claim identical(@mastery, old @mastery) and @scrap == old @scrap

  if not @can_take_order() { return }
  plan = Plan { number: @number + 1, purpose: :practice, skill: :saw, wants_order: true }
  go_on(edit self, plan, seed)
}

// This isn't a method, since it's only the right plan that keeps the claims on every method.
fn go_on(edit drill: Drill, plan: Plan, seed: Int) {
  var rng = random.new(seed)
  work = drill.draw(plan, edit rng)

  // The other misses wait for a tiebreak to be over. Lessons are only for the latest.
  drill.misses = if plan.tie is some(tie) { drill.misses_besides(tie.deciding()) } else { [] }
  drill.tie = plan.tie
  drill.answer = none
  drill.work = work
  drill.number = plan.number
  drill.attempt = 1
  drill.interrupts_lessons = plan.purpose == :tiebreak and drill.is_in_lessons()
  drill.purpose = plan.purpose
  drill.skill = plan.skill
  drill.fractions = plan.fractions
  drill.has_labels = plan.purpose is :first_lesson | :last_lesson
}

fn Drill.plan_after(self, cause: Entry) -> Plan {
  cut = cause.deciding()
  (purpose, skill) = @step_after(cut)
  if purpose == :practice { return Plan { number: @number + 1, purpose, skill } }
  Plan {
    number: @number + 1,
    purpose,
    skill,
    tie: if purpose == :tiebreak { cause } else { none },
    fractions: if skill == :sixteenths { @fractions_after(cut) } else { :mixed },
    wants_order: @work is :order(_),
  }
}

// The plan for another question that could stand in for the one that's waiting.
fn Drill.present_plan(self) -> Plan {
  Plan {
    number: @number,
    purpose: @purpose,
    skill: @skill,
    tie: if @purpose == :tiebreak { @tie else @cuts.last() } else { none },
    fractions: @fractions,
    wants_order: @work is :order(_),
  }
}

fn Drill.step_after(self, cut: Cut) -> (Purpose, Skill) {
  suspects = cut.suspects()
  if suspects.size > 1 { return (:tiebreak, @skill) }
  if suspects is [culprit] { return (:first_lesson, culprit) }
  has_missed = not cut.is_right() or @is_another_try()
  match @purpose {
    :first_lesson | :last_lesson | :recheck if has_missed => (:first_lesson, @skill)
    :tiebreak if @interrupts_lessons => (:first_lesson, @skill)
    :first_lesson => (:last_lesson, @skill)
    :last_lesson => (:recheck, @skill)
    _ if @is_held_back() => (:practice, if @eighths == :passed { :saw } else { :sixteenths })
    else => (:practice, @mastery.skill_after(@skill))
  }
}

fn Drill.is_in_lessons(self) -> Bool {
  if @purpose == :tiebreak { @interrupts_lessons } else { @purpose != :practice }
}

// Eighths can be halved or doubled, so lessons that have come to them stay on them.
fn Drill.fractions_after(self, cut: Cut) -> Fractions {
  claim if cut.suspects().size <= 1 {
    every miss in @misses {
      if is_halved(miss.deciding()) { result == :eighths }
    }
  }

  if @fractions == :eighths or cut.suspects().size > 1 { return @fractions }
  if @misses.any(miss => mix_up(miss.deciding()) == :ticks_halved) { return :eighths }
  match mix_up(cut) {
    some(:ticks_halved) => :eighths
    some(:ticks_doubled) => :odd_sixteenths
    else => @fractions
  }
}

fn mix_up(cut: Cut) -> Slip? { Skill.sixteenths.slip_behind(cut.question, cut.answer) }
