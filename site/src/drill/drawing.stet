// Draws a question at random, to suit a plan.
part of drill

// Lessons keep to reading or to marking, as the present question is.
fn Drill.draw(self, plan: Plan, edit rng: Rng) -> Work {
  spec is_lesson = plan.purpose is not :practice | :tiebreak

  claim if plan.purpose != :tiebreak or (plan.tie is some(miss) and miss.work.tests(plan.skill)) {
    result.tests(plan.skill)
  }

  claim if plan.purpose == :tiebreak and plan.tie is some(miss) {
    separates(result, miss.work, miss.deciding()) and leaves_no_tie(result)
  }

  claim if plan.purpose == :practice {
    (result is :order(_)) == (plan.skill == :saw and (plan.wants_order or @is_order_due()))
  }

  claim if plan.purpose == :practice
      and plan.skill == :sixteenths
      and @mastery.notches(plan.skill) > 0
      and @eighths != :passed {
    result is :single(question) and question.task == :mark and question.piece % 4 == 2
  }

  claim if is_lesson and plan.wants_order {
    if plan.skill == :saw {
      result is :order(order) and order.items.size == 2
    } else {
      result is :single(question) and (@work is :single(_) or question.task == :mark)
    }
  }

  claim if is_lesson and not plan.wants_order { result is :single(_) }
  claim if is_lesson and plan.skill == :sixteenths { shows_mix_up(result, plan.fractions) }
  claim if plan.purpose == :recheck { @is_unseen(result, plan.number) }

  is_order =
    plan.skill == :saw and (plan.wants_order or (plan.purpose == :practice and @is_order_due()))
  loop {
    work: Work = match plan.purpose {
      :tiebreak if plan.tie is some(miss) => tiebreak_after(miss, edit rng)
      :practice if is_order => @practice_order(edit rng)
      :practice => :single(@practice(plan.skill, edit rng))
      _ if is_order => :order(dealer.deal_order(2, edit rng))
      else => :single(
        dealer.deal(plan.skill, @work.first().is_mark(), edit rng, fractions: plan.fractions)
      )
    }

    if plan.purpose != :recheck or @is_unseen(work, plan.number) { return work }
  }
}

// As the question with this number, the work would repeat no right length from the three before it,
// nor from the present one, which it follows or replaces.
fn Drill.is_unseen(self, work: Work, number: Int) -> Bool {
  not work.repeats(@work)
    and not @entries.any(entry => entry.number >= number - 3 and work.repeats(entry.work))
}

fn tiebreak_after(miss: Entry, edit rng: Rng) -> Work {
  claim separates(result, miss.work, miss.deciding()) and leaves_no_tie(result)
  claim every skill: Skill {
    if miss.work.tests(skill) { result.tests(skill) }
  }

  Cut { question, answer } = miss.deciding()
  match miss.work {
    :single(_) => :single(tiebreak.choose(question, answer, tiebreak.proposals(question, edit rng)))
    :order(order) => :order(
      tiebreak.choose_order(question, answer, tiebreak.order_proposals(order, question, edit rng))
    )
  }
}

// Reading and marking alternate from notch to notch, so that each skill is practiced both ways.
fn Drill.practice(self, skill: Skill, edit rng: Rng) -> Question {
  notches = @mastery.notches(skill)
  may_offset = notches >= notches_needed - 1

  // After its first notch, this skill asks for the mark in eighths until he has made one.
  if skill == :sixteenths and notches > 0 and @eighths != :passed {
    return dealer.deal(skill, true, edit rng, may_offset: may_offset, fractions: :eighths)
  }

  is_mark = if @mastery.has(skill) { rng.chance(0.5) } else { (notches + Int(skill)) % 2 == 1 }
  dealer.deal(skill, is_mark, edit rng, may_offset: may_offset)
}

// After its second notch, the saw's width asks for an order until he has filled one.
fn Drill.is_order_due(self) -> Bool { @mastery.notches(:saw) >= 2 and @orders != :passed }

fn Drill.practice_order(self, edit rng: Rng) -> Work {
  pieces = rng.between(2, 4)
  may_offset = @mastery.notches(:saw) >= notches_needed - 1
  :order(dealer.deal_order(pieces, edit rng, may_offset: may_offset))
}

// Puts another question in place of a bare one that's waiting, and returns whether it did. It's for
// when he may have seen that one's labels or its verdict, and the drill couldn't be told.
pub fn Drill.redraw(edit self, seed: Int) -> Bool {
  claim result == old @answer_would_count()
  claim if result {
    @work.first().piece != (old @work).first().piece
  } else {
    identical(self, old self)
  }

  claim identical(self, Drill { ..old self, work: @work })
  claim if result and @purpose != :tiebreak { @work.tests(@skill) }
  claim if result and @purpose == :tiebreak and (@tie else @entries.last()) is some(miss) {
    separates(@work, miss.work, miss.deciding()) and leaves_no_tie(@work) and every skill: Skill {
      if miss.work.tests(skill) { @work.tests(skill) }
    }
  }

  claim if result { @keeps_to_its_fractions() }
  claim if result and old @work is :order(_) and @skill == :saw and @purpose != :tiebreak {
    @work is :order(order) and (@purpose == :practice or order.items.size == 2)
  }

  if @answer is not none or @has_labels or @is_another_try() { return false }
  var rng = random.new(seed)
  plan = @present_plan()
  loop {
    work = @draw(plan, edit rng)
    if work.first().piece == @work.first().piece { continue }
    @work = work
    return true
  }
}
