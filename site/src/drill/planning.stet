// What comes after a verdict: practice, a tiebreak, a lesson or a recheck.
part of drill

// What a question is to be, before it's drawn.
data Plan {
  number: Int,
  purpose: Purpose,
  skill: Skill,
  // The miss that a tiebreak is for.
  tie: Entry? = none,
  fractions: Fractions = :mixed,
  // If it's for the saw's width, it's an order even when none is due.
  wants_order: Bool = false,
}

// Goes on to the next question, once this one has been answered.
pub fn Drill.advance(edit self, seed: Int) {
  // promises.stet spells these out.
  claim separates_explanations(old self, self)
  claim needs_one_tiebreak(old self, self)
  claim leaves_no_miss_waiting(old self, self)
  claim teaches_the_trouble(old self, self)
  claim teaches_an_earlier_trouble(old self, self)
  claim answers_halving_with_eighths(old self, self)
  claim labels_only_lessons(old self, self)
  claim ends_lessons_by_a_recheck(old self, self)
  claim asks_for_what_is_owed(old self, self)
  claim asks_for_the_order_when_due(old self, self)
  claim offers_orders_for_practice(old self, self)
  claim takes_the_next_step(old self, self)
  claim follows_the_miss_in_kind(old self, self)

  // A question really tests the skill that it's for, so no notch is earned on some other kind.
  claim if old @tests_its_skill() { @tests_its_skill() }
  claim if old @answer is not none { @keeps_to_its_fractions() }

  // A question can't be skipped.
  claim if old @answer is none { identical(self, old self) }
  claim @answer is none

  cause = @cause() else return
  go_on(edit self, @plan_after(cause), seed)
}

// He has answered, and no tiebreak, lesson or recheck is due.
pub fn Drill.can_take_order(self) -> Bool {
  @cause() is some(cause) and @step_after(cause.deciding()).0 == :practice
}

// Goes on to an order, in place of whatever practice would have asked.
pub fn Drill.take_order(edit self, seed: Int) {
  claim if old @can_take_order() {
    @work is :order(_) and @skill == :saw and @purpose == :practice and @answer_would_count()
  } else {
    identical(self, old self)
  }

  if not @can_take_order() { return }
  plan = Plan { number: @number + 1, purpose: :practice, skill: :saw, wants_order: true }
  go_on(edit self, plan, seed)
}

// This isn't a method, since it's only the right plan that keeps the claims on every method.
fn go_on(edit drill: Drill, plan: Plan, seed: Int) {
  var rng = random.new(seed)
  work = drill.draw(plan, edit rng)

  // The other misses wait for a tiebreak to be over. Lessons are only for the latest.
  drill.misses = if plan.tie is some(tie) { drill.misses_besides(tie.deciding()) } else { [] }
  drill.tie = plan.tie
  drill.answer = none
  drill.work = work
  drill.number = plan.number
  drill.attempt = 1
  drill.interrupts_lessons = plan.purpose == :tiebreak and drill.is_in_lessons()
  drill.purpose = plan.purpose
  drill.skill = plan.skill
  drill.fractions = plan.fractions
  drill.has_labels = plan.purpose is :first_lesson | :last_lesson
}

fn Drill.plan_after(self, cause: Entry) -> Plan {
  claim (result.purpose == :tiebreak) == cause.is_tie()

  cut = cause.deciding()
  (purpose, skill) = @step_after(cut)
  if purpose == :practice { return Plan { number: @number + 1, purpose, skill } }
  Plan {
    number: @number + 1,
    purpose,
    skill,
    tie: if purpose == :tiebreak { cause } else { none },
    fractions: if skill == :sixteenths { @fractions_after(cut) } else { :mixed },
    wants_order: @work is :order(_),
  }
}

// The plan for another question that could stand in for the one that's waiting.
fn Drill.present_plan(self) -> Plan {
  Plan {
    number: @number,
    purpose: @purpose,
    skill: @skill,
    tie: if @purpose == :tiebreak { @tie else @entries.last() } else { none },
    fractions: @fractions,
    wants_order: @work is :order(_),
  }
}

fn Drill.step_after(self, cut: Cut) -> (Purpose, Skill) {
  suspects = cut.suspects()
  if suspects.size > 1 { return (:tiebreak, @skill) }
  if suspects is [culprit] { return (:first_lesson, culprit) }
  has_missed = not cut.is_right() or @is_another_try()
  match @purpose {
    :first_lesson | :last_lesson | :recheck if has_missed => (:first_lesson, @skill)
    :tiebreak if @interrupts_lessons => (:first_lesson, @skill)
    :first_lesson => (:last_lesson, @skill)
    :last_lesson => (:recheck, @skill)
    _ if @is_held_back() => (:practice, if @eighths == :passed { :saw } else { :sixteenths })
    else => (:practice, @mastery.skill_after(@skill))
  }
}

fn Drill.is_in_lessons(self) -> Bool {
  if @purpose == :tiebreak { @interrupts_lessons } else { @purpose != :practice }
}

// Eighths can be halved or doubled, so lessons that have come to them stay on them.
fn Drill.fractions_after(self, cut: Cut) -> Fractions {
  claim if cut.suspects().size <= 1 {
    every miss in @misses {
      if is_halved(miss.deciding()) { result == :eighths }
    }
  }

  claim if cut.suspects().size <= 1 and is_halved(cut) { result == :eighths }

  if @fractions == :eighths or cut.suspects().size > 1 { return @fractions }
  if @misses.any(miss => mix_up(miss.deciding()) == :ticks_halved) { return :eighths }
  match mix_up(cut) {
    some(:ticks_halved) => :eighths
    some(:ticks_doubled) => :odd_sixteenths
    else => @fractions
  }
}

fn mix_up(cut: Cut) -> Slip? { Skill.sixteenths.slip_behind(cut.question, cut.answer) }
