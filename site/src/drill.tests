import ./helpers { each_piece, job, opening, size, with_habit }
import ./order { Place }

// A drill that's waiting on this work, for a hand with these notches in the six skills. Only this
// module can set a drill's fields, so the other tests get theirs from here.
pub fn waiting_on(
  work: Work,
  skill: Skill,
  purpose: Purpose = :practice,
  notches: [Int] = [0; 6],
  requirements: Requirement = :unknown,
) -> Drill {
  var mastery = Mastery()
  for at, earned in Skill.all {
    for _ in 0..notches[at] { mastery.add_notch(earned) }
  }

  Drill { work, skill, purpose, mastery, eighths: requirements, orders: requirements }
}

fn answer_right(edit drill: Drill) {
  drill.submit(drill.work.right_answer())
  drill.advance(drill.number)
}

test "eighteen right answers clear a hand, and waste nothing" (seed: u16) {
  var drill = opening()
  for turn in 0..18 {
    expect not drill.mastery.is_complete()
    drill.submit(drill.work.right_answer())
    drill.advance(Int(seed) * 18 + turn)
  }

  expect drill.is_cleared() and drill.scrap == 0
  expect drill.cuts.count(entry => entry.work is :order(_)) == 1
}

test "odd sixteenths are still practiced for that skill, both read and marked" {
  var drill = opening()
  for _ in 0..120 { answer_right(edit drill) }

  // The skills take turns, and the first is the right inch.
  asked = drill.cuts.filter(entry => entry.number % 6 == 3).map(entry => entry.work.first())
  odd = asked.filter(question => question.piece % 2 == 1)
  expect odd.any(question => question.task == :read) and odd.any(question => question.task == :mark)
}

test "a trouble gets labels for two right answers, and only the bare one after them counts" {
  var drill = Drill(:single(job(:read, "7 3/16")))
  drill.submit([size("7 3/8")])
  drill.advance(1)
  for has_labels in [true, true, false] {
    expect (drill.skill, drill.has_labels) == (:sixteenths, has_labels)
    expect drill.mastery.notches(:sixteenths) == 0
    answer_right(edit drill)
  }

  expect drill.mastery.notches(:sixteenths) == 1 and drill.purpose == :practice
}

test "a miss clears the skill that was asked and the one that's to blame" {
  var drill = opening()
  for _ in 0..6 { answer_right(edit drill) }
  drill.work = :single(job(:read, "7 3/16"))
  drill.submit([size("7 3/8")])
  expect Skill.all.map(skill => drill.mastery.notches(skill)) == [0, 1, 0, 1, 1, 1]
}

test "a tiebreak finds whichever habit was behind the miss" {
  habit = each(Slip.inch_after, Slip.start_ignored)
  var drill = Drill(:single(job(:read, "7 1/4", start: 1)))
  drill.submit([size("8 1/4")])
  drill.advance(1)
  drill.show_labels()
  expect drill.purpose == :tiebreak and not drill.has_labels
  drill.submit([habit.answer_to(drill.work.first()) else panic("the habit does no harm")])
  drill.advance(2)
  expect (drill.purpose, drill.skill) == (:first_lesson, habit.skill)
}

test "a tiebreak that's answered right blames nothing" {
  var drill = Drill(:single(job(:read, "7 1/4", start: 1)))
  drill.submit([size("8 1/4")])
  drill.advance(1)
  answer_right(edit drill)
  expect drill.purpose == :practice and not drill.has_labels
}

test "a hand with one habit is never given lessons for another" (habit: Slip, seed: u16) {
  var drill = opening()
  for turn in 0..30 {
    drill.submit(with_habit(drill.work, habit))
    drill.advance(Int(seed) * 30 + turn)
    if drill.has_labels { expect drill.skill == habit.skill }
  }
}

test "a miss starts the lessons again, even one that nothing explains" {
  var drill = Drill(:single(job(:read, "7 3/16")))
  drill.submit([size("7 3/8")])
  drill.advance(1)
  for _ in 0..each(0, 1, 2) { answer_right(edit drill) }
  drill.submit([size("99'")])
  drill.advance(2)
  for has_labels in [true, true, false] {
    expect (drill.skill, drill.has_labels) == (:sixteenths, has_labels)
    answer_right(edit drill)
  }
}

test "a tiebreak in the middle of lessons doesn't end them" {
  var drill = Drill(:single(job(:read, "7 1/4", start: 3)))
  drill.submit([size("10 1/4")])
  drill.advance(1)
  for _ in 0..each(0, 1, 2) { answer_right(edit drill) }

  // He ignores the start again, but at the 1 that could be the wrong inch too.
  drill.work = :single(job(:read, "7 1/4", start: 1))
  drill.submit([size("8 1/4")])
  drill.advance(2)
  expect drill.purpose == :tiebreak
  drill.submit(if each(true, false) { drill.work.right_answer() } else { [size("99'")] })
  drill.advance(3)
  for has_labels in [true, true, false] {
    expect (drill.skill, drill.has_labels) == (:offset, has_labels)
    answer_right(edit drill)
  }

  expect drill.purpose == :practice
}

type Move = right | slip(Slip) | guess(Length) | show_labels | go_on | take_order | try_again

test "a drill is saved and read back unchanged, wherever it stands" (moves: List<Move>) {
  var drill = opening()
  for turn, move in moves {
    match move {
      :right => drill.submit(drill.work.right_answer())
      :slip(slip) => drill.submit(with_habit(drill.work, slip))
      :guess(answer) => drill.submit(each_piece(drill.work, _ => answer))
      :show_labels => drill.show_labels()
      :go_on => drill.advance(turn)
      :take_order => drill.take_order(turn)
      :try_again => drill.try_again(drill.entry() else continue)
    }

    expect json.try_decode<Drill>(json.encode(drill)) == drill
    expect drill.scrap == drill.cuts.flat_map(entry => entry.cuts()).sum(cut => Int(cut.waste()))
      or (drill.cuts[0].number, drill.cuts[0].attempt) != (1, 1)
  }
}

test "old cuts are dropped, but their scrap stays in the tally" {
  var drill = opening()
  for turn in 0..105 {
    drill.submit([drill.work.first().right_answer() + 1])
    drill.advance(turn)
  }

  expect (drill.cuts.size, drill.cuts[0].number, drill.scrap) == (100, 6, 105)
  expect json.try_decode<Drill>(json.encode(drill)) == drill
}

test "another question can be drawn in place of any tiebreak" (
  missed: Question,
  slip: Slip,
  seed: u16,
) {
  var drill = Drill(:single(missed))
  drill.submit([slip.answer_to(missed) else return])
  drill.advance(seed)
  expect drill.redraw(seed) == (drill.purpose == :tiebreak)
}

fn marks_even_ticks(question: Question) -> Bool {
  question.task == :mark and question.piece % 2 == 0 and question.piece % 16 != 0
}

test "after 3/8 is marked at 3/16, the lessons and the recheck ask for even ticks" (seed: u16) {
  var drill = Drill(:single(job(:mark, "20 3/8")))
  drill.submit([size("20 3/16")])
  drill.advance(seed)
  for purpose in [
    Purpose.first_lesson,
    :last_lesson,
    :recheck,
    :first_lesson,
    :last_lesson,
    :recheck,
  ] {
    expect drill.purpose == purpose and marks_even_ticks(drill.work.first())
    drill.submit([drill.work.first().piece + (if purpose == :recheck { 5 * 16 } else { 0 })])
    drill.advance(Int(seed) * 8 + drill.number)
  }
}

test "a hand who halves the even ticks that he marks on a bare tape isn't cleared" (seed: u16) {
  set_time_limit(120s)
  var drill = opening()
  for turn in 0..300 {
    answer = each_piece(drill.work, question => {
      halves = marks_even_ticks(question) and not drill.has_labels
      question.right_answer() - (if halves { question.piece % 16 / 2 } else { 0 })
    })

    drill.submit(answer)
    expect not drill.is_cleared()
    drill.advance(Int(seed) * 300 + turn)
  }
}

type Reply = right | doubled | halved | wild | tie

test "for as long as lessons on a mix-up go on, it would miss again" (
  is_mark: Bool,
  replies: List<Reply>,
  seed: u16,
) {
  set_time_limit(120s)
  var drill = Drill(:single(job(if is_mark { :mark } else { :read }, "20 3/8")))
  var mix_ups = Set<Slip>()
  for reply in [each(Reply.doubled, Reply.halved)] + replies {
    // An inch too long on a board held at the 1 has two explanations, on either task.
    if reply == :tie and drill.purpose != :tiebreak {
      drill.work = :single(Question { ..drill.work.first(), start_inch: 1 })
    }

    slip: Slip? = match reply {
      :doubled => :ticks_doubled
      :halved => :ticks_halved
      :tie if drill.purpose != :tiebreak => :inch_after
      else => none
    }

    right = drill.work.first().right_answer()
    answer = slip?.answer_to(drill.work.first())
      else if reply == :wild { right + 5 * 16 } else { right }
    drill.submit([answer])
    if slips.suspects(drill.work.first(), answer) == [:sixteenths] {
      mix_ups.add(slip else panic("only a mix-up points to sixteenths"))
    }

    drill.advance(Int(seed) * 1000 + drill.number)
    if drill.purpose == :practice or drill.skill != :sixteenths { return }
    if drill.purpose == :tiebreak { continue }
    expect (drill.work.first().task == :mark) == is_mark
    for mix_up in mix_ups { expect mix_up.answer_to(drill.work.first()) is not none }

    // To take sixteenths for eighths, he needs a length in sixteenths whose top would do for both.
    if not mix_ups.has(:ticks_halved) { expect drill.work.first().piece % 16 is 3 | 5 | 7 }
  }
}

type Dodge = halve | miss_wildly | use_labels

// His notches may come from anywhere, such as a save from before this was a rule.
test "nobody is cleared without marking an eighth on a bare tape" (
  notches: [mastery.Notches; 6],
  dodge: Dodge,
  moves: List<Move>,
  seed: u16,
) {
  set_time_limit(120s)
  var drill = opening()
  for at, skill in Skill.all {
    for _ in 0..(if seed % 2 == 0 { notches[at] } else { 3 }) { drill.mastery.add_notch(skill) }
  }

  if drill.mastery.is_complete() { drill.mastery.clear(Skill.all[seed / 2 % 6]) }
  for turn, move in moves + List.filled(40, Move.right) {
    question = drill.work.first()
    if move == :show_labels { drill.show_labels() }
    var answer = match move {
      :slip(slip) => with_habit(drill.work, slip)
      else => drill.work.right_answer()
    }

    is_eighth = question.task == :mark and question.piece % 16 is 2 | 6 | 10 | 14
    if drill.work is :single(_) and is_eighth and not drill.has_labels {
      if dodge == :use_labels { drill.show_labels() }
      if not drill.has_labels {
        answer[0] =
          question.piece + (if dodge == :halve { -(question.piece % 16 / 2) } else { 5 * 16 })
      }
    }

    drill.submit(answer)
    expect not drill.is_cleared()
    drill.advance(Int(seed) * 1000 + turn)
  }
}

test "a save from before orders keeps all that it had" {
  saved = `{"number":7,"question":{"task":"read","piece":326,"start_inch":1,"is_in_feet":true},`
    + `"skill":"sixteenths","purpose":"tiebreak","interrupts_lessons":true,"fractions":"eighths",`
    + `"has_labels":false,"answer":342,"mastery":{"earned":[["feet",2]]},"eighths":"passed",`
    + `"scrap":16,"cuts":[{"number":6,"question":{"task":{"add_saw":"chop"},"piece":325},`
    + `"answer":327,"had_labels":true}]}`
  var mastery = Mastery()
  for _ in 0..2 { mastery.add_notch(:feet) }
  expect json.decode_saved<Drill>(saved) == Drill {
    number: 7,
    work: :single(job(:read, "20 3/8", start: 1, is_in_feet: true)),
    skill: :sixteenths,
    purpose: :tiebreak,
    interrupts_lessons: true,
    fractions: :eighths,
    answer: [342],
    mastery,
    eighths: :passed,
    scrap: 16,
    cuts: [
      Entry {
        number: 6,
        work: :single(job(:add_saw(:chop), "20 5/16")),
        answer: [327],
        had_labels: true,
      },
    ],
  }
}

test "a hand who leaves no room for the saw on a bare tape isn't cleared" (
  takes_orders: Bool,
  seed: u16,
) {
  set_time_limit(120s)
  var drill = opening()
  for turn in 0..300 {
    var answer = drill.work.right_answer()
    if drill.work is :order(order) and not drill.has_labels {
      end_to_end =
        List.filled_by(answer.size, at => Place.of(answer[..at + 1].sum(size => Int(size))))
      answer = order.cut(end_to_end)
    }

    drill.submit(answer)
    expect not drill.is_cleared()
    if takes_orders and turn % 7 == 0 { drill.take_order(Int(seed) * 300 + turn) }
    drill.advance(Int(seed) * 300 + turn)
  }

  expect drill.cuts.any(entry => entry.work is :order(_))
}

test "an order that's filled early is the only one that he has to fill" (seed: u16) {
  var drill = opening()
  for turn in 0..18 {
    drill.submit(drill.work.right_answer())
    if turn == 0 { drill.take_order(seed) } else { drill.advance(Int(seed) * 18 + turn) }
  }

  expect drill.is_cleared() and drill.cuts.count(entry => entry.work is :order(_)) == 1
}

// Answers each try in turn, and leaves the last verdict showing.
fn answer_tries(edit drill: Drill, answers: [Str]) {
  for answer in answers {
    if drill.entry() is some(miss) { drill.try_again(miss) }
    expect drill.answer is none
    drill.submit([size(answer)])
  }
}

test "another try neither earns a notch nor loses one, and isn't the mark in eighths" {
  var drill = Drill(:single(job(:mark, "20 3/8")))
  for skill in Skill.all { drill.mastery.add_notch(skill) }
  answer_tries(edit drill, ["30", "20 3/16", "20 3/8"])
  expect Skill.all.map(skill => drill.mastery.notches(skill)) == [0, 1, 1, 1, 1, 1]
  expect drill.eighths == :owed and not drill.can_try_again()

  // Nor is it taken for that later, from the cut list.
  drill.advance(1)
  drill.submit([1])
  expect drill.eighths == :owed
}

test "an order that's filled at the second try isn't the one that he owes" {
  var drill = helpers.on_order(helpers.order_a(), notches: 2)
  drill.submit(helpers.cut_at(helpers.order_a(), "14 3/8, 35, 71 7/8"))
  drill.try_again(drill.entry() else panic("it was cut"))
  drill.submit(drill.work.right_answer())
  expect drill.orders == :owed and drill.mastery.notches(:saw) == 0
}

test "a hand who copies each answer from its verdict earns nothing" (seed: u16) {
  var drill = opening()
  for turn in 0..30 {
    drill.submit(each_piece(drill.work, _ => 1))
    drill.try_again(drill.entry() else panic("it was cut"))
    drill.submit(drill.work.right_answer())
    drill.advance(Int(seed) * 30 + turn)
  }

  expect drill.number == 31 and Skill.all.all(skill => drill.mastery.notches(skill) == 0)
}

// What's asked before practice goes on, of a hand who answers rightly from now on.
fn follow_up(edit drill: Drill) -> Text {
  var asked = List<Text>()
  while not drill.can_take_order() {
    drill.advance(drill.number)
    asked.push(if drill.has_labels { drill.skill.name } else { drill.purpose.name })
    drill.submit(drill.work.right_answer())
  }

  asked.join(" ")
}

// Its answer is 20 3/8. Both 21 3/8 and 20 5/16 have two explanations, 19 3/8 is the wrong inch,
// 20 1/8 is the saw, and 9 is none of the usual mistakes.
fn with_two_ties() -> Drill { Drill(:single(job(:add_saw(:chop), "20 1/4", start: 1))) }

test "a miss on any try brings its tiebreak or its lessons, with the tiebreaks first" {
  (tries, expected) = each(
    ("9, 20 3/8", ""),
    ("20 1/8, 20 3/8", "saw saw recheck"),
    ("20 1/8, 9", "saw saw recheck"),
    ("9, 20 1/8, 20 3/8", "saw saw recheck"),
    ("20 1/8, 19 3/8, 20 3/8", "whole_inch whole_inch recheck"),
    ("20 1/8, 19 3/8, 20 1/8, 20 3/8", "saw saw recheck"),
    ("21 3/8, 20 3/8", "tiebreak"),
    ("9, 21 3/8, 9", "tiebreak"),
    ("21 3/8, 21 3/8, 21 3/8", "tiebreak"),
    ("21 3/8, 20 1/8", "tiebreak saw saw recheck"),
    ("20 1/8, 21 3/8, 20 3/8", "tiebreak saw saw recheck"),
    ("21 3/8, 20 5/16, 20 3/8", "tiebreak tiebreak"),
  )
  var drill = with_two_ties()
  answer_tries(edit drill, tries.split(',').list())
  expect follow_up(edit drill) == expected
}

test "a lesson or a recheck that's put right still starts the lessons again" {
  (tries, tiebreaks) = each(("9, 20 3/8", ""), ("21 3/8, 20 5/16, 20 3/8", "tiebreak tiebreak "))
  var drill = with_two_ties()
  drill.purpose = each(Purpose.first_lesson, Purpose.last_lesson, Purpose.recheck)
  answer_tries(edit drill, tries.split(',').list())
  expect follow_up(edit drill) == "{tiebreaks}whole_inch whole_inch recheck"
}

test "each tie's own habits show on its tiebreak, even one that's redrawn" (seed: u16) {
  var drill = with_two_ties()
  answer_tries(edit drill, ["21 3/8", "20 5/16", "20 3/8"])
  for habits in [[Slip.tick_under, :kerf_halved], [Slip.inch_after, :start_ignored]] {
    drill.advance(seed)
    if seed % 2 == 0 { expect drill.redraw(seed) }
    for habit in habits {
      expect drill.work.deciding(with_habit(drill.work, habit)).suspects() == [habit.skill]
    }

    drill.submit(drill.work.right_answer())
  }
}

test "a tiebreak that's missed and then put right still brings its lessons" {
  var drill = with_two_ties()
  drill.submit([size("21 3/8")])
  drill.advance(1)
  drill.submit(with_habit(drill.work, :start_ignored))
  drill.try_again(drill.entry() else panic("it was cut"))
  drill.submit(drill.work.right_answer())
  expect follow_up(edit drill) == "offset offset recheck"
}

test "ticks that are halved on one try and doubled on the next bring eighths" (seed: u16) {
  var drill = Drill(:single(job(:mark, "20 3/8")))
  answer_tries(edit drill, ["20 3/16", "20 3/4", "20 3/8"])
  drill.advance(seed)
  expect drill.purpose == :first_lesson and marks_even_ticks(drill.work.first())
}

test "a miss keeps its lessons through more tries than the cut list holds" {
  var drill = Drill(:single(job(:read, "7 3/16")))
  answer_tries(edit drill, ["7 3/8"] + List.filled(500, "1"))
  expect (drill.cuts.size, drill.misses.size, drill.scrap) == (100, 1, 3 + 500 * 16)
  expect follow_up(edit drill) == "sixteenths sixteenths recheck"
}
