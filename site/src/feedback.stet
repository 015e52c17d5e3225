// What the page says about an answer.
import ./drill { Drill, Purpose }
import ./entry { Entry }
import ./length { Length, foot, in_feet, in_inches, inch }
import ./mastery { notches_needed }
import ./order { Order }
import ./question { Question, stock }
import ./slips { Slip }
import ./wording { amount, printed }
import ./work { Cut }

pub fn headline(entry: Entry) -> Text {
  cut = entry.deciding()
  match (entry.work, cut.is_right()) {
    (:single(_), true) => "Dead on: {amount(cut.question, cut.answer)}"
    (:single(_), false) => how_far_off(cut)
    (:order(_), true) => "Dead on: all {entry.work.size()} pieces"
    (:order(_), false) => "Piece {entry.deciding_piece() + 1} is {how_far_off(cut)}"
  }
}

// What a right answer has earned.
pub fn credit(drill: Drill) -> Text {
  if drill.has_labels {
    return "The labels were on, so that one doesn't count toward mastery."
  }

  if drill.is_another_try() {
    return "You'd seen the answer, so that one doesn't count toward mastery."
  }

  if drill.mastery.has(drill.skill) { return "{drill.skill.title}: mastered." }
  "{drill.skill.title}: {drill.mastery.notches(drill.skill)} of {notches_needed} notches."
}

// What a right answer means for the next board, if that needs saying.
pub fn outlook(drill: Drill) -> Str? {
  outlook_for(drill.has_earlier_miss(), drill.purpose, drill.can_take_order())
}

table outlook_for(has_earlier_miss: Bool, purpose: Purpose, is_practice_next: Bool) -> Str? {
  true  | _         | false => "The next board follows up on an earlier miss."
  false | :tiebreak | false => "No habit showed this time, so it's back to the lessons."
  false | :tiebreak | true  => "No habit showed, so we'll call that miss a one-off."
  _     | _         | _     => none
}

pub fn how_far_off(cut: Cut) -> Text {
  error = cut.answer - cut.question.right_answer()
  "{in_feet(error.abs())} too {if error > 0 { "long" } else { "short" }}"
}

// What became of one piece of an order.
pub fn result(cut: Cut) -> Text {
  if cut.is_right() { return "Dead on" }
  "{how_far_off(cut)}, so it's {if cut.answer < cut.question.piece { "all scrap" } else { "trimmed" }}"
}

pub fn cost(cut: Cut) -> Text {
  (given, wasted) = (amount(cut.question, cut.answer), in_feet(cut.waste()))
  if cut.answer < cut.question.right_answer() {
    "You cut {given}. A short piece can't be stretched, so it's all scrap."
  } else if cut.answer > stock {
    "You called for {given}, which takes the whole board, so {wasted} is scrap."
  } else {
    "You cut {given}, so {wasted} is trimmed off as scrap."
  }
}

// What kind of miss it was, and then how it came about.
pub fn diagnosis(cut: Cut) -> (Text, Text) {
  match cut.suspects() {
    [] => ("That's none of the usual mistakes.", "Follow the working along the tape.")
    [culprit] => {
      slip = culprit.slip_behind(cut.question, cut.answer) else panic("a suspect has a slip")
      origin = if cut.question.task is :mark_next(_) {
        "This piece is measured from the far side of the cut before it. "
      } else {
        ""
      }

      ("That looks like {culprit.trouble}.", origin + explain(slip, cut.question))
    }
    several => (
      "That could be {several.map(skill => skill.trouble).join(", or ")}.",
      "Each gives that very answer. The next question will tell them apart.",
    )
  }
}

fn explain(slip: Slip, question: Question) -> Text {
  (whole, ticks) = (question.end() / inch, question.end() % inch)
  (before, after) = (printed(question, whole), printed(question, whole + 1))
  (counted, fraction) = (ticks.with_noun("tick", "ticks"), length.fraction(ticks))
  (kerf, start) = (in_inches(question.kerf()), in_inches(question.start()))
  match slip {
    :inch_after | :inch_before =>
      "The piece ends between {before} and {after}. Count on from the lower one."
    :counted_back | :mirrored =>
      "Ticks are counted away from the hook. Go forward {counted} from {before}, and never back."
    :tick_over | :tick_under =>
      "The inch line is zero, so count the gaps after it. From {before} it's {counted}."
    :ticks_doubled => "Each tick is a sixteenth, so {counted} is {ticks}/16 and not {ticks}/8."
    :ticks_halved => "An eighth takes two ticks, so {fraction} is {counted} and not {ticks / 2}."
    :kerf_doubled | :kerf_halved => "Each tick is a sixteenth, so the saw's {kerf} is {question.kerf().with_noun("tick", "ticks")}."
    :start_ignored | :start_reversed => {
      remedy = if question.task == :mark { "mark {start} further on" } else { "take {start} off" }
      "The board starts at the {question.start_inch}, and not at the hook, so {remedy}."
    }
    :feet_joined | :inches_split => "A foot is 12 inches and not 10, so {in_both_units(question)}."
    :feet_dropped => "The feet count too: {in_both_units(question)}."
    :inches_as_feet => "That number is inches. One mark (') means feet, and two (\") mean inches."
    :kerf_forgotten | :kerf_subtracted =>
      "The saw turns {kerf} of board into dust, on top of the piece."
  }
}

fn in_both_units(question: Question) -> Text {
  size = slips.figure(question) / inch * inch
  if size < foot {
    "{in_inches(size)} is less than one"
  } else {
    "{in_feet(size)} is {in_inches(size)}"
  }
}

// One term of a sum, with the sign that goes before it.
pub data Term { sign: Text, value: Text, key meaning: Text }

// The sum that leads to the right answer, or for a mark to the right position on the tape.
pub fn working(question: Question) -> List<Term> {
  if question.task == :mark { marking(question) } else { reading(question) }
}

fn marking(question: Question) -> List<Term> {
  var terms: List<Term> = [term("", amount(question, question.piece), "the piece")]
  if question.start() > 0 {
    terms.push(term("+", in_inches(question.start()), "the start"))
  }

  terms + on_tape("=", question)
}

// The sum that places a piece's line on the tape, when those before it are right.
pub fn placing(order: Order, at: Int) -> List<Term> {
  pieces = order.items.map(item => Length(item.piece))
  question = order.question(at)
  piece = amount(question, question.piece)
  before: List<Term> = if at == 0 {
    [term("", in_inches(question.start()), "the start")]
  } else {
    [
      term("", in_inches(order.line(pieces, at - 1)), "line {at}"),
      term("+", in_inches(order.saw.kerf), "the saw"),
    ]
  }

  before
    + [term("+", piece, "the piece"), term("=", in_inches(order.line(pieces, at)), "line {at + 1}")]
}

// After a line that's out of place, the next piece is only right if its own line moves too.
pub fn displaced(order: Order, lengths: [Length], at: Int) -> Text? {
  pieces = order.items.map(item => Length(item.piece))
  if order.used_before(lengths, at) == order.used_before(pieces, at) { return none }
  before = order.line(lengths, at - 1)
  needed = before + order.saw.kerf + pieces[at]
  "Your line {at} was at {in_inches(before)}, and from there it's {in_inches(needed)}."
}

fn reading(question: Question) -> List<Term> {
  var terms = on_tape("", question)
  if question.start() > 0 {
    terms.push(term("\u{2212}", in_inches(question.start()), "the start"))
  }

  if question.kerf() > 0 { terms.push(term("+", in_inches(question.kerf()), "the saw")) }
  terms + [term("=", amount(question, question.right_answer()), "the answer")]
}

fn on_tape(sign: Str, question: Question) -> List<Term> {
  ticks = question.end() % inch
  whole = question.end() - ticks
  [
    term(
      sign,
      if question.has_feet_tape() { in_feet(whole) } else { in_inches(whole) },
      "on the tape",
    ),
    term("+", in_inches(ticks), ticks.with_noun("tick", "ticks")),
  ]
}

fn term(sign: Str, value: Str, meaning: Str) -> Term { Term { sign, value, meaning } }
