// The mistakes that people make with a tape. Each one predicts an answer, so a wrong answer can be
// traced back to the mistakes that would have given it.
import json { Json }
import ./length { Length, foot, inch }
import ./question { Question }

// Something to master, and so something to have trouble with.
pub table Skill | title: Str        | trouble: Str {
  whole_inch    | "The right inch"  | "counting from the wrong inch"
  counting      | "Counting ticks"  | "miscounting the ticks"
  sixteenths    | "Sixteenths"      | "mixing sixteenths with eighths"
  offset        | "Offset starts"   | "ignoring a start past zero"
  feet          | "Feet and inches" | "mixing feet with inches"
  saw           | "The saw's width" | "losing the saw's width"
}

pub Skill is Json

pub table Slip    | skill: Skill {
  inch_after      | :whole_inch  // 7 3/4 becomes 8 3/4.
  inch_before     | :whole_inch  // 7 3/4 becomes 6 3/4.
  counted_back    | :whole_inch  // 7 3/4 is read as 8 1/4, and marked at 6 1/4.
  mirrored        | :whole_inch  // 7 3/4 becomes 7 1/4.
  tick_over       | :counting
  tick_under      | :counting
  ticks_doubled   | :sixteenths  // 3/16 becomes 3/8.
  ticks_halved    | :sixteenths  // 3/8 becomes 3/16.
  kerf_doubled    | :sixteenths
  kerf_halved     | :sixteenths
  start_ignored   | :offset
  start_reversed  | :offset  // It's added where it should be taken off, or the other way round.
  feet_joined     | :feet    // 3' 5" becomes 35".
  feet_dropped    | :feet    // 3' 5" becomes 5".
  inches_split    | :feet    // 41" becomes 4' 1".
  inches_as_feet  | :feet    // 41" becomes 41'.
  kerf_forgotten  | :saw
  kerf_subtracted | :saw
}

// The wrong answer that this slip leads to. It's none if the slip can't be made on this question,
// or would do no harm there.
pub fn Slip.answer_to(self, question: Question) -> Length? {
  answer = question.right_answer() + @error(question)
  if answer != question.right_answer() and question.allows(answer) { answer } else { none }
}

// How many sixteenths too long this slip makes the answer.
fn Slip.error(self, question: Question) -> Int {
  is_mark = question.is_mark()
  shown = figure(question)
  (whole, ticks, kerf) = (shown / inch, shown % inch, question.kerf())
  start = if is_mark { -question.start() } else { question.start() }
  match self {
    :inch_after => inch
    :inch_before => -inch
    :counted_back if ticks > 0 => if is_mark { -2 * ticks } else { 2 * (inch - ticks) }
    :mirrored if ticks > 0 => inch - 2 * ticks
    :tick_over => 1
    :tick_under => -1
    :ticks_doubled => ticks
    :ticks_halved if ticks % 2 == 0 => -ticks / 2
    :kerf_doubled => kerf
    :kerf_halved if kerf % 2 == 0 => -kerf / 2
    :start_ignored => start
    :start_reversed => 2 * start
    // Taking a foot for ten inches loses two for each foot, and the opposite gains two.
    :feet_joined if question.is_in_feet and whole % 12 < 10 => -(whole / 12) * 2 * inch
    :inches_split if not question.is_in_feet => whole / 10 * 2 * inch
    :feet_dropped if question.is_in_feet => -(whole / 12) * foot
    :inches_as_feet if not is_mark => 11 * question.right_answer()
    :kerf_forgotten => -kerf
    :kerf_subtracted => -2 * kerf
    else => 0
  }
}

// The number that a person starts from, which is in a mark's heading and otherwise on the tape.
pub fn figure(question: Question) -> Length {
  if question.is_mark() { question.piece } else { question.end() }
}

// Whether trouble with this skill would account for the answer.
pub fn Skill.explains(self, question: Question, answer: Length) -> Bool {
  claim result == any slip: Slip { slip.skill == self and slip.answer_to(question) == answer }

  @slip_behind(question, answer) is not none
}

pub spec fn Skill.alone_explains(self, question: Question, answer: Length) -> Bool {
  every skill: Skill { skill.explains(question, answer) == (skill == self) }
}

// Trouble with this skill could make someone miss the question. Any reading could be typed as feet,
// so for that skill the question has to use them.
pub spec fn Skill.is_tested_by(self, question: Question) -> Bool {
  (self != :feet or question.is_in_feet)
    and any slip: Slip { slip.skill == self and slip.answer_to(question) is not none }
}

pub fn Skill.slip_behind(self, question: Question, answer: Length) -> Slip? {
  Slip.all.first_where(slip => slip.skill == self and slip.answer_to(question) == answer)
}

// All the explanations of an answer, each of them once.
pub fn suspects(question: Question, answer: Length) -> List<Skill> {
  claim every skill: Skill { result.has(skill) == skill.explains(question, answer) }
  claim result.size == Skill.all.count(skill => skill.explains(question, answer))
  claim every skill: Skill {
    skill.alone_explains(question, answer) == (result.size == 1 and result[0] == skill)
  }

  // Nobody is suspected of anything for a right answer.
  claim if answer == question.right_answer() { result.is_empty() }

  Skill.all.filter(skill => skill.explains(question, answer))
}
