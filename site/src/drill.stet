// The whole drill: what's being asked, what an answer earns or costs, and what's asked next.
import json { Json }
import random { Rng }
import ./dealer { Fractions }
import ./entry { Attempt, Entry }
import ./length { Length }
import ./mastery { Mastery, notches_needed }
import ./question { Question }
import ./slips { Skill, Slip }
import ./tiebreak
import ./work { Cut, Work }

part drill/scoring, drill/misses, drill/drawing, drill/saving

// Why a question is being asked. Once a trouble is found, there's a lesson with helper labels, then
// another, and then a recheck without them.
pub type Purpose = practice | tiebreak | first_lesson | last_lesson | recheck

pub type Drill {
  pub readonly number: Int = 1,
  pub readonly attempt: Attempt = 1,
  pub readonly work: Work,
  pub readonly skill: Skill,
  pub readonly purpose: Purpose = :practice,
  // This tiebreak came in the middle of lessons, which start again after it.
  pub readonly interrupts_lessons: Bool = false,
  // The miss that this tiebreak is for. An older save has it only as its last cut.
  pub readonly tie: Entry? = none,
  // Misses that he has tried again, and whose tiebreak or lessons are still to come, oldest first.
  pub readonly misses: List<Entry> = [],
  // After a mix-up of sixteenths and eighths, the lessons and the recheck keep to these.
  pub readonly fractions: Fractions = :mixed,
  pub readonly has_labels: Bool = false,
  pub readonly answer: List<Length>? = none,
  pub readonly mastery: Mastery = Mastery(),
  pub readonly eighths: Requirement = :unknown,
  pub readonly orders: Requirement = :unknown,
  // The scrap from every cut, including those that are too old to be kept in `cuts`.
  pub readonly scrap: Size = 0,
  pub readonly cuts: List<Entry> = [],
}
  claim if @answer is some(answer) { @work.fits(answer) }
  // Labels would hide the very habit that a tiebreak is looking for.
  claim if @purpose == :tiebreak { not @has_labels }
  // Whatever is done to a drill, only a first try on a bare tape changes the notches.
  claim every method {
    identical(@mastery, old @mastery)
      or (old @answer_would_count() and @answer is not none and not @has_labels)
  }
  // Labels that have been seen can't be taken back, and nor can an answer. They only go with the
  // question, once it's been answered, or when a bare one is redrawn. A miss may be tried again.
  claim every method except [redraw] {
    if @number == old @number {
      @work == old @work
        and @skill == old @skill
        and (@has_labels or not old @has_labels)
        and (if @attempt == old @attempt {
          old @answer is none or @answer == old @answer
        } else {
          @attempt == old @attempt + 1 and old @can_try_again() and @answer is none
        })
    } else {
      @number == old @number + 1 and @attempt == 1 and old @answer is not none
    }
  }
  // Another try is the very question that he missed.
  claim every method {
    if @attempt > 1 { @number == old @number and @work == old @work }
  }
  // A try's scrap is tallied as it's answered. Nothing else adds to the bin, or takes from it.
  claim every method {
    if old @answer is none and @answer is some(answer) {
      @scrap == old @scrap + @work.waste(answer)
    } else {
      @scrap == old @scrap
    }
  }
  // Trying again gets him out of nothing. A miss with two explanations waits for its own tiebreak,
  // and one with just one waits until lessons begin.
  claim every method {
    every miss in old @open_misses() {
      miss.suspects().is_empty()
        or @is_waiting(miss.deciding())
        or (@number != old @number
          and (if miss.is_tie() {
            @breaks_tie(miss.deciding())
          } else {
            @purpose == :first_lesson
          }))
    }
  }
  // However a recheck comes up, it's unlike the question that it follows or replaces, and all that
  // the cut list has of the three before it.
  claim every method {
    if @purpose == :recheck and (old @purpose != :recheck or @work != old @work) {
      @work.is_unlike(old @work) and every entry in @cuts {
        if entry.number >= @number - 3 { @work.is_unlike(entry.work) }
      }
    }
  }
  // There's no shortcut to the saw: notches come one at a time, each for a right answer.
  claim every method {
    @mastery.total()
      <= (old @mastery).total() + (if @answer == (old @work).right_answer() { 1 } else { 0 })
  }
  // Nobody is cleared without having marked a length in eighths rightly on a bare tape.
  claim every method {
    if @is_cleared() and not old @is_cleared() { @eighths == :passed }
  }
  claim every method {
    if @eighths == :passed and old @eighths != :passed {
      (@entry() is some(entry) and entry.passes_eighths())
        or any earlier in old @cuts { earlier.passes_eighths() }
    }
  }
  // Nor without having filled an order rightly on one.
  claim every method {
    if @is_cleared() and not old @is_cleared() { @orders == :passed }
  }
  claim every method {
    if @orders == :passed and old @orders != :passed {
      old @answer_would_count() and @entry() is some(entry) and entry.passes_order()
    }
  }
  // A hand who's cleared stays cleared until he misses.
  claim every method {
    if old @is_cleared() and not @is_cleared() { @entry() is some(entry) and not entry.is_right() }
  }

pub fn Drill.new(work: Work, skill: Skill = :whole_inch) -> Drill {
  claim result.mastery.total() == 0 and result.scrap == 0 and result.answer_would_count()
  claim result.orders != :passed

  Drill { work, skill }
}

// The question has never been answered, and its labels have never been on.
pub spec fn Drill.answer_would_count(self) -> Bool {
  @answer is none and not @has_labels and @attempt == 1
}

// The present question, once it has been answered.
pub fn Drill.entry(self) -> Entry? {
  // The verdict, the working and the flags are drawn from this, so they can't come too early.
  claim (result is none) == (@answer is none)

  Entry {
    number: @number,
    work: @work,
    answer: try @answer,
    had_labels: @has_labels,
    attempt: @attempt,
  }
}

// The cut that the present answer is explained by.
pub fn Drill.cut(self) -> Cut? {
  claim (result is none) == (@answer is none)

  @work.deciding(try @answer)
}

// The trouble that the tape is labeled for. A miss with one explanation is labeled for that one.
pub fn Drill.labels(self) -> Skill? {
  // Until he has answered, the labels that he sees are just the ones that are held against him.
  claim if @answer is none { (result is not none) == @has_labels }
  claim if @answer is none and @has_labels { result == @skill }
  claim every skill: Skill {
    if @cut() is some(cut) and skill.alone_explains(cut.question, cut.answer) { result == skill }
  }

  if @cut() is some(cut) and cut.suspects() is [culprit] { return culprit }
  if @has_labels { @skill } else { none }
}

pub fn Drill.can_show_labels(self) -> Bool {
  @answer is none and not @has_labels and @purpose != :tiebreak
}

pub fn Drill.show_labels(edit self) {
  // Labels that have been seen can't be taken back.
  claim @has_labels == (old @has_labels or old @can_show_labels())
  claim identical(self, Drill { ..old self, has_labels: @has_labels })

  if @can_show_labels() { @has_labels = true }
}

spec fn Drill.breaks_tie(self, cut: Cut) -> Bool {
  @purpose == :tiebreak
    and @tie is some(tie)
    and tie.deciding() == cut
    and separates(@work, tie.work, cut)
}

// Goes on to the next question, once this one has been answered.
pub fn Drill.advance(edit self, seed: Int) {
  // A miss that fits two explanations prompts a question that separates them.
  claim if old @cut() is some(cut) {
    every one: Skill {
      every other: Skill {
        if one != other
            and one.explains(cut.question, cut.answer)
            and other.explains(cut.question, cut.answer) {
          @purpose == :tiebreak and separates(@work, old @work, cut)
        }
      }
    }
  }

  // An order is on offer just when practice comes next, so it's no way out of anything else.
  claim old @can_take_order() == (old @answer is not none and @purpose == :practice)

  // One tiebreak is enough for a miss, however it's answered.
  claim if old @answer is not none and @purpose == :tiebreak {
    leaves_no_tie(@work)
      and @skill == old @skill
      and @interrupts_lessons
        == (old @purpose is :first_lesson | :last_lesson | :recheck
          or (old @purpose == :tiebreak and old @interrupts_lessons))
  }

  // A miss that fits just one is followed by labels for that trouble, once no tiebreak is due.
  claim if old @cut() is some(cut) and cut.suspects() is [culprit] and not old @owes_tiebreak() {
    @has_labels and @skill == culprit and @purpose == :first_lesson
  }

  // So is the latest that he has tried again, if the present answer points to nothing.
  claim if old @cut() is some(cut)
      and cut.suspects().is_empty()
      and not old @owes_tiebreak()
      and (old @misses).last() is some(miss)
      and miss.suspects() is [culprit] {
    @has_labels and @skill == culprit and @purpose == :first_lesson
  }

  // No earlier miss is left waiting, other than behind a tiebreak.
  claim if old @answer is not none and (@purpose != :tiebreak or (old @misses).is_empty()) {
    @misses.is_empty()
  }

  // However often he tries, only a recheck that's right at once gets him out of his lessons.
  claim if old @is_in_lessons() and not @is_in_lessons() {
    old @purpose == :recheck and old @attempt == 1 and old @answer == (old @work).right_answer()
  }

  // When there's nothing to blame, a right answer moves the lessons on and a miss restarts them.
  // They also restart after a tiebreak that interrupted them. Outside of lessons, practice goes on.
  claim if old @cut() is some(cut) and cut.suspects().is_empty() and (old @misses).is_empty() {
    match (old @purpose, cut.is_right() and old @attempt == 1) {
      (:tiebreak, _) if old @interrupts_lessons =>
        @purpose == :first_lesson and @skill == old @skill
      (:practice | :tiebreak, _) | (:recheck, true) => @purpose == :practice
        and @skill
          == (if not @is_held_back() {
            @mastery.skill_after(old @skill)
          } else if @eighths == :passed {
            :saw
          } else {
            :sixteenths
          })
      (:first_lesson, true) => @purpose == :last_lesson and @skill == old @skill
      (:last_lesson, true) => @purpose == :recheck and @skill == old @skill
      (_, false) => @purpose == :first_lesson and @skill == old @skill
    }
  }

  // A question really tests the skill that it's for, so no notch is earned on some other kind.
  claim if old @tests_its_skill() { @tests_its_skill() }

  // After an order, a tiebreak is a two-piece order, and so is a lesson or a recheck on the saw's
  // width. Its other lessons are single marks. After a single question, none of those is an order.
  claim if old @cause() is some(cause) and @purpose != :practice {
    if (if @purpose == :tiebreak { cause.work } else { old @work }) is :single(_) {
      @work is :single(_)
    } else if @purpose == :tiebreak or @skill == :saw {
      @work is :order(order) and order.items.size == 2
    } else {
      @work is :single(question) and question.task == :mark
    }
  }

  claim if old @answer is not none { @keeps_to_its_fractions() }

  // Ticks that he halved on an earlier try bring eighths, even if he has doubled them since.
  claim if old @answer is not none and @purpose == :first_lesson and @skill == :sixteenths {
    every miss in old @misses {
      if is_halved(miss.deciding()) { @fractions == :eighths }
    }
  }

  // A hand who's held back is asked for just what he needs, which is the mark and then an order.
  claim if old @answer is not none and @purpose == :practice and @is_held_back() {
    if @eighths == :passed {
      @work is :order(_)
    } else {
      @work is :single(question) and question.task == :mark and question.piece % 4 == 2
    }
  }

  // Once it has two notches, the saw's width asks for an order until he has filled one.
  claim if old @answer is not none and @purpose == :practice {
    (@work is :order(_)) == (@skill == :saw and @mastery.notches(:saw) >= 2 and @orders != :passed)
  }

  // Only a lesson starts with its labels on.
  claim if old @answer is not none { @has_labels == (@purpose is :first_lesson | :last_lesson) }

  // A question can't be skipped, and going on earns and costs nothing.
  claim if old @answer is none { identical(self, old self) }
  claim @answer is none and identical(@mastery, old @mastery) and @scrap == old @scrap

  cause = @cause() else return
  cut = cause.deciding()
  var rng = random.new(seed)
  (purpose, skill) = @plan_after(cut)
  prove (purpose == :tiebreak) == cause.is_tie()
  prove every miss in @open_misses() {
    if miss.is_tie() { purpose == :tiebreak }
  }

  prove if @tests_its_skill() {
    every miss in @open_misses() { miss.work.tests(@skill) }
  }

  prove if @cut() is some(present) and present.suspects().size > 1 {
    present == cut and cause.work == @work
  }

  @fractions = if purpose != :practice and skill == :sixteenths {
    @fractions_after(cut)
  } else {
    :mixed
  }

  work = @draw(purpose, skill, cause, edit rng)

  // The other misses wait for a tiebreak to be over. Lessons are only for the latest.
  is_tiebreak = purpose == :tiebreak
  @misses = if is_tiebreak { @open_misses().filter(miss => miss.deciding() != cut) } else { [] }
  @tie = if is_tiebreak { cause } else { none }
  @answer = none
  @work = work
  @number += 1
  @attempt = 1
  @interrupts_lessons = is_tiebreak and @is_in_lessons()
  @purpose = purpose
  @skill = skill
  @has_labels = purpose is :first_lesson | :last_lesson
}

fn Drill.is_in_lessons(self) -> Bool {
  if @purpose == :tiebreak { @interrupts_lessons } else { @purpose != :practice }
}

// He has answered, and no tiebreak, lesson or recheck is due.
pub fn Drill.can_take_order(self) -> Bool {
  @cause() is some(cause) and @plan_after(cause.deciding()).0 == :practice
}

// Goes on to an order, in place of whatever practice would have asked.
pub fn Drill.take_order(edit self, seed: Int) {
  claim if old @can_take_order() {
    @work is :order(_) and @skill == :saw and @purpose == :practice and @answer_would_count()
  } else {
    identical(self, old self)
  }

  claim identical(@mastery, old @mastery) and @scrap == old @scrap

  if not @can_take_order() { return }
  @advance(seed)
  var rng = random.new(seed)
  @work = @practice_order(edit rng)
  @skill = :saw
}

// The question tests the skill that it's for, as do any misses that a tiebreak may be drawn from.
spec fn Drill.tests_its_skill(self) -> Bool {
  @work.tests(@skill) and every miss in @misses { miss.work.tests(@skill) }
}

// A lesson or a recheck on sixteenths can be missed by doubling, and on eighths by halving too.
pub spec fn Drill.keeps_to_its_fractions(self) -> Bool {
  if @purpose is not :practice | :tiebreak and @skill == :sixteenths {
    shows_mix_up(@work, @fractions)
  }
}

spec fn shows_mix_up(work: Work, fractions: Fractions) -> Bool {
  work is :single(question)
    and Slip.ticks_doubled.answer_to(question) is not none
    and (fractions != :eighths or Slip.ticks_halved.answer_to(question) is not none)
}

// This tiebreak is of the same kind as the missed work, and tells the cut's explanations apart.
spec fn separates(next: Work, missed: Work, cut: Cut) -> Bool {
  match next {
    :single(question) =>
      missed is :single(_) and tiebreak.separates(question, cut.question, cut.answer)
    :order(order) =>
      missed is :order(_) and tiebreak.order_separates(order, cut.question, cut.answer)
  }
}

spec fn leaves_no_tie(work: Work) -> Bool {
  opaque
  every at in 0..work.size() { tiebreak.leaves_no_tie(work.question(at)) }
}

fn Drill.plan_after(self, cut: Cut) -> (Purpose, Skill) {
  suspects = cut.suspects()
  if suspects.size > 1 { return (:tiebreak, @skill) }
  if suspects is [culprit] { return (:first_lesson, culprit) }
  has_missed = not cut.is_right() or @is_another_try()
  match @purpose {
    :first_lesson | :last_lesson | :recheck if has_missed => (:first_lesson, @skill)
    :tiebreak if @interrupts_lessons => (:first_lesson, @skill)
    :first_lesson => (:last_lesson, @skill)
    :last_lesson => (:recheck, @skill)
    _ if @is_held_back() => (:practice, if @eighths == :passed { :saw } else { :sixteenths })
    else => (:practice, @mastery.skill_after(@skill))
  }
}

// Eighths can be halved or doubled, so lessons that have come to them stay on them.
fn Drill.fractions_after(self, cut: Cut) -> Fractions {
  claim if cut.suspects().size <= 1 {
    every miss in @misses {
      if is_halved(miss.deciding()) { result == :eighths }
    }
  }

  if @fractions == :eighths or cut.suspects().size > 1 { return @fractions }
  if @misses.any(miss => mix_up(miss.deciding()) == :ticks_halved) { return :eighths }
  match mix_up(cut) {
    some(:ticks_halved) => :eighths
    some(:ticks_doubled) => :odd_sixteenths
    else => @fractions
  }
}

spec fn is_halved(cut: Cut) -> Bool { Slip.ticks_halved.answer_to(cut.question) == cut.answer }

fn mix_up(cut: Cut) -> Slip? { Skill.sixteenths.slip_behind(cut.question, cut.answer) }
