// Draws a question at random, to suit its purpose and its skill.
part of drill

// A question to follow a cut. Lessons keep to reading or to marking, as that was.
fn Drill.draw(self, purpose: Purpose, skill: Skill, cause: read Entry?, edit rng: Rng) -> Work {
  claim if purpose != :tiebreak or (cause is some(miss) and miss.work.tests(skill)) {
    result.tests(skill)
  }

  claim if purpose == :tiebreak and cause is some(miss) {
    separates(result, miss.work, miss.deciding()) and leaves_no_tie(result)
  }

  claim if purpose == :practice { (result is :order(_)) == (skill == :saw and @is_order_due()) }
  claim if purpose == :practice
      and skill == :sixteenths
      and @mastery.notches(skill) > 0
      and @eighths != :passed {
    result is :single(question) and question.task == :mark and question.piece % 4 == 2
  }

  claim if purpose is not :practice | :tiebreak and @work is :order(_) {
    if skill == :saw {
      result is :order(order) and order.items.size == 2
    } else {
      result is :single(question) and question.task == :mark
    }
  }

  claim if purpose is not :practice | :tiebreak and @work is :single(_) { result is :single(_) }
  claim if purpose is not :practice | :tiebreak and skill == :sixteenths {
    shows_mix_up(result, @fractions)
  }

  claim if purpose == :recheck { @is_unseen(result) }

  loop {
    work: Work = match (purpose, cause) {
      (:tiebreak, some(miss)) => tiebreak_after(miss, edit rng)
      (:practice, _) if skill == :saw and @is_order_due() => @practice_order(edit rng)
      (:practice, _) => :single(@practice(skill, edit rng))
      _ if skill == :saw and @work is :order(_) => :order(dealer.deal_order(2, edit rng))
      else => :single(dealer.deal(skill, @work.first().is_mark(), edit rng, fractions: @fractions))
    }

    if purpose != :recheck or @is_unseen(work) { return work }
  }
}

// This work repeats no right length from the three questions that would come before it. If the
// present one hasn't been answered, it would replace that, and doesn't repeat it either.
fn Drill.is_unseen(self, work: Work) -> Bool {
  oldest = @number - (if @answer is none { 3 } else { 2 })
  not work.repeats(@work)
    and not @cuts.any(entry => entry.number >= oldest and work.repeats(entry.work))
}

fn tiebreak_after(miss: Entry, edit rng: Rng) -> Work {
  claim separates(result, miss.work, miss.deciding()) and leaves_no_tie(result)
  claim every skill: Skill {
    if miss.work.tests(skill) { result.tests(skill) }
  }

  Cut { question, answer } = miss.deciding()
  match miss.work {
    :single(_) => :single(tiebreak.choose(question, answer, tiebreak.proposals(question, edit rng)))
    :order(order) => :order(
      tiebreak.choose_order(question, answer, tiebreak.order_proposals(order, question, edit rng))
    )
  }
}

// Reading and marking alternate from notch to notch, so that each skill is practiced both ways.
fn Drill.practice(self, skill: Skill, edit rng: Rng) -> Question {
  notches = @mastery.notches(skill)
  may_offset = notches >= notches_needed - 1

  // After its first notch, this skill asks for the mark in eighths until he has made one.
  if skill == :sixteenths and notches > 0 and @eighths != :passed {
    return dealer.deal(skill, true, edit rng, may_offset: may_offset, fractions: :eighths)
  }

  is_mark = if @mastery.has(skill) { rng.chance(0.5) } else { (notches + Int(skill)) % 2 == 1 }
  dealer.deal(skill, is_mark, edit rng, may_offset: may_offset)
}

// After its second notch, the saw's width asks for an order until he has filled one.
fn Drill.is_order_due(self) -> Bool { @mastery.notches(:saw) >= 2 and @orders != :passed }

fn Drill.practice_order(self, edit rng: Rng) -> Work {
  pieces = rng.between(2, 4)
  may_offset = @mastery.notches(:saw) >= notches_needed - 1
  :order(dealer.deal_order(pieces, edit rng, may_offset: may_offset))
}

// Puts another question in place of a bare one that's waiting, and returns whether it did. It's for
// when he may have seen that one's labels or its verdict, and the drill couldn't be told.
pub fn Drill.redraw(edit self, seed: Int) -> Bool {
  claim result == old @answer_would_count()
  claim if result {
    @work.first().piece != (old @work).first().piece
  } else {
    identical(self, old self)
  }

  claim identical(self, Drill { ..old self, work: @work })
  claim if result and @purpose != :tiebreak { @work.tests(@skill) }
  claim if result and @purpose == :tiebreak and (@tie else @cuts.last()) is some(miss) {
    separates(@work, miss.work, miss.deciding()) and leaves_no_tie(@work) and every skill: Skill {
      if miss.work.tests(skill) { @work.tests(skill) }
    }
  }

  claim if result { @keeps_to_its_fractions() }
  claim if result and old @work is :order(_) and @skill == :saw and @purpose != :tiebreak {
    @work is :order(order) and (@purpose == :practice or order.items.size == 2)
  }

  if @answer is not none or @has_labels or @is_another_try() { return false }
  var rng = random.new(seed)
  loop {
    work = if @purpose == :practice and @skill == :saw and @work is :order(_) {
      @practice_order(edit rng)
    } else {
      @draw(@purpose, @skill, @tie else @cuts.last(), edit rng)
    }

    if work.first().piece == @work.first().piece { continue }
    @work = work
    return true
  }
}
