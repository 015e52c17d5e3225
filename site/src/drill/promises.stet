// The terms in which the drill's claims are stated. Nothing here runs.
part of drill

spec fn Drill.breaks_tie(self, cut: Cut) -> Bool {
  @purpose == :tiebreak
    and @tie is some(tie)
    and tie.deciding() == cut
    and separates(@work, tie.work, cut)
}

// This tiebreak is of the same kind as the missed work, and tells the cut's explanations apart.
spec fn separates(next: Work, missed: Work, cut: Cut) -> Bool {
  match next {
    :single(question) =>
      missed is :single(_) and tiebreak.separates(question, cut.question, cut.answer)
    :order(order) =>
      missed is :order(_) and tiebreak.order_separates(order, cut.question, cut.answer)
  }
}

spec fn leaves_no_tie(work: Work) -> Bool {
  opaque
  every at in 0..work.size() { tiebreak.leaves_no_tie(work.question(at)) }
}

// The question tests the skill that it's for, as do any misses that a tiebreak may be drawn from.
spec fn Drill.tests_its_skill(self) -> Bool {
  @work.tests(@skill) and every miss in @misses { miss.work.tests(@skill) }
}

// A lesson or a recheck on sixteenths can be missed by doubling, and on eighths by halving too.
pub spec fn Drill.keeps_to_its_fractions(self) -> Bool {
  if @purpose is not :practice | :tiebreak and @skill == :sixteenths {
    shows_mix_up(@work, @fractions)
  }
}

spec fn shows_mix_up(work: Work, fractions: Fractions) -> Bool {
  work is :single(question)
    and Slip.ticks_doubled.answer_to(question) is not none
    and (fractions != :eighths or Slip.ticks_halved.answer_to(question) is not none)
}

spec fn is_halved(cut: Cut) -> Bool { Slip.ticks_halved.answer_to(cut.question) == cut.answer }
