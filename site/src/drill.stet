// The drill's state, and the rules that every change to it keeps. Its parts make those changes.
import json { Json }
import random { Rng }
import ./dealer { Fractions }
import ./entry { Attempt, Entry }
import ./length { Length }
import ./mastery { Mastery, notches_needed }
import ./question { Question }
import ./slips { Skill, Slip }
import ./tiebreak
import ./work { Cut, Work }

part drill/scoring, drill/misses, drill/planning, drill/drawing, drill/promises, drill/saving

// Why a question is being asked. Once a trouble is found, there's a lesson with helper labels, then
// another, and then a recheck without them.
pub type Purpose = practice | tiebreak | first_lesson | last_lesson | recheck

pub type Drill {
  pub readonly number: Int = 1,
  pub readonly attempt: Attempt = 1,
  pub readonly work: Work,
  pub readonly skill: Skill,
  pub readonly purpose: Purpose = :practice,
  // This tiebreak came in the middle of lessons, which start again after it.
  pub readonly interrupts_lessons: Bool = false,
  // The miss that this tiebreak is for. An older save has it only as its last entry.
  pub readonly tie: Entry? = none,
  // Misses that he has tried again, and whose tiebreak or lessons are still to come, oldest first.
  pub readonly misses: List<Entry> = [],
  // After a mix-up of sixteenths and eighths, the lessons and the recheck keep to these.
  pub readonly fractions: Fractions = :mixed,
  pub readonly has_labels: Bool = false,
  pub readonly answer: List<Length>? = none,
  pub readonly mastery: Mastery = Mastery(),
  pub readonly eighths: Requirement = :unknown,
  pub readonly orders: Requirement = :unknown,
  // The scrap from every try, including those that are too old to be kept in `entries`.
  pub readonly scrap: Size = 0,
  // The cut list, oldest first.
  pub readonly entries: List<Entry> = [],
}
  claim if @answer is some(answer) { @work.fits(answer) }
  // Labels would hide the very habit that a tiebreak is looking for.
  claim if @purpose == :tiebreak { not @has_labels }
  // Whatever is done to a drill, only a first try on a bare tape changes the notches. So an answer
  // given with helper labels never counts toward mastery, and nor does another try.
  claim every method {
    identical(@mastery, old @mastery)
      or (old @answer_would_count() and @answer is not none and not @has_labels)
  }
  // Labels that have been seen can't be taken back, and nor can an answer. They only go with the
  // question, once it's been answered, or when a bare one is redrawn. A miss may be tried again.
  claim every method except [redraw] {
    if @number == old @number {
      @work == old @work
        and @skill == old @skill
        and (@has_labels or not old @has_labels)
        and (if @attempt == old @attempt {
          old @answer is none or @answer == old @answer
        } else {
          @attempt == old @attempt + 1 and old @can_try_again() and @answer is none
        })
    } else {
      @number == old @number + 1 and @attempt == 1 and old @answer is not none
    }
  }
  // Another try is the very question that he missed.
  claim every method {
    if @attempt > 1 { @number == old @number and @work == old @work }
  }
  // A try's scrap is tallied as it's answered. Nothing else adds to the bin, or takes from it.
  claim every method {
    if old @answer is none and @answer is some(answer) {
      @scrap == old @scrap + @work.waste(answer)
    } else {
      @scrap == old @scrap
    }
  }
  // Trying again gets him out of nothing. A miss with two explanations waits for its own tiebreak,
  // and one with just one waits until lessons begin.
  claim every method {
    every miss in old @open_misses() {
      miss.suspects().is_empty()
        or @is_waiting(miss.deciding())
        or (@number != old @number
          and (if miss.is_tie() {
            @breaks_tie(miss.deciding())
          } else {
            @purpose == :first_lesson
          }))
    }
  }
  // However a recheck comes up, it's unlike the question that it follows or replaces, and all that
  // the cut list has of the three before it.
  claim every method {
    if @purpose == :recheck and (old @purpose != :recheck or @work != old @work) {
      @work.is_unlike(old @work) and every entry in @entries {
        if entry.number >= @number - 3 { @work.is_unlike(entry.work) }
      }
    }
  }
  // There's no shortcut to the saw: notches come one at a time, each for a right answer.
  claim every method {
    @mastery.total()
      <= (old @mastery).total() + (if @answer == (old @work).right_answer() { 1 } else { 0 })
  }
  // Nobody is cleared without having marked a length in eighths rightly on a bare tape.
  claim every method {
    if @is_cleared() and not old @is_cleared() { @eighths == :passed }
  }
  claim every method {
    if @eighths == :passed and old @eighths != :passed {
      (@entry() is some(entry) and entry.passes_eighths())
        or any earlier in old @entries { earlier.passes_eighths() }
    }
  }
  // Nor without having filled an order rightly on one.
  claim every method {
    if @is_cleared() and not old @is_cleared() { @orders == :passed }
  }
  claim every method {
    if @orders == :passed and old @orders != :passed {
      old @answer_would_count() and @entry() is some(entry) and entry.passes_order()
    }
  }
  // A hand who's cleared stays cleared until he misses.
  claim every method {
    if old @is_cleared() and not @is_cleared() { @entry() is some(entry) and not entry.is_right() }
  }

pub fn Drill.new(work: Work, skill: Skill = :whole_inch) -> Drill {
  claim result.mastery.total() == 0 and result.scrap == 0 and result.answer_would_count()
  claim result.orders != :passed

  Drill { work, skill }
}

// The question has never been answered, and its labels have never been on.
pub spec fn Drill.answer_would_count(self) -> Bool {
  @answer is none and not @has_labels and @attempt == 1
}

// The present question, once it has been answered.
pub fn Drill.entry(self) -> Entry? {
  // The verdict, the working and the flags are drawn from this, so they can't come too early.
  claim (result is none) == (@answer is none)

  Entry {
    number: @number,
    work: @work,
    answer: try @answer,
    had_labels: @has_labels,
    attempt: @attempt,
  }
}

// The cut that the present answer is explained by.
pub fn Drill.cut(self) -> Cut? {
  claim (result is none) == (@answer is none)

  @work.deciding(try @answer)
}

// The trouble that the tape is labeled for. A miss with one explanation is labeled for that one.
pub fn Drill.labels(self) -> Skill? {
  // Until he has answered, the labels that he sees are just the ones that are held against him.
  claim if @answer is none { (result is not none) == @has_labels }
  claim if @answer is none and @has_labels { result == @skill }
  claim every skill: Skill {
    if @cut() is some(cut) and skill.alone_explains(cut.question, cut.answer) { result == skill }
  }

  if @cut() is some(cut) and cut.suspects() is [culprit] { return culprit }
  if @has_labels { @skill } else { none }
}

pub fn Drill.can_show_labels(self) -> Bool {
  @answer is none and not @has_labels and @purpose != :tiebreak
}

pub fn Drill.show_labels(edit self) {
  // Labels that have been seen can't be taken back.
  claim @has_labels == (old @has_labels or old @can_show_labels())
  claim identical(self, Drill { ..old self, has_labels: @has_labels })

  if @can_show_labels() { @has_labels = true }
}
