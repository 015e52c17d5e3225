import ../helpers { band_order, job, opening, order_a, size, with_habit }

test "a trouble gets labels for two right answers, and only the bare one after them counts" {
  var drill = Drill(:single(job(:read, "7 3/16")))
  drill.submit([size("7 3/8")])
  drill.advance(1)
  for has_labels in [true, true, false] {
    expect (drill.skill, drill.has_labels) == (:sixteenths, has_labels)
    expect drill.mastery.notches(:sixteenths) == 0
    answer_right(edit drill)
  }

  expect drill.mastery.notches(:sixteenths) == 1 and drill.purpose == :practice
}

test "a miss starts the lessons again, even one that nothing explains" {
  var drill = Drill(:single(job(:read, "7 3/16")))
  drill.submit([size("7 3/8")])
  drill.advance(1)
  for _ in 0..each(0, 1, 2) { answer_right(edit drill) }
  drill.submit([size("99'")])
  drill.advance(2)
  for has_labels in [true, true, false] {
    expect (drill.skill, drill.has_labels) == (:sixteenths, has_labels)
    answer_right(edit drill)
  }
}

test "a hand with one habit is never given lessons for another" (habit: Slip, seed: u16) {
  var drill = opening()
  for turn in 0..30 {
    drill.submit(with_habit(drill.work, habit))
    drill.advance(Int(seed) * 30 + turn)
    if drill.has_labels { expect drill.skill == habit.skill }
  }
}

test "a tiebreak finds whichever habit was behind the miss" {
  habit = each(Slip.inch_after, Slip.start_ignored)
  var drill = Drill(:single(job(:read, "7 1/4", start: 1)))
  drill.submit([size("8 1/4")])
  drill.advance(1)
  drill.show_labels()
  expect drill.purpose == :tiebreak and not drill.has_labels
  drill.submit([habit.answer_to(drill.work.first()) else panic("the habit does no harm")])
  drill.advance(2)
  expect (drill.purpose, drill.skill) == (:first_lesson, habit.skill)
}

test "a tiebreak that's answered right blames nothing" {
  var drill = Drill(:single(job(:read, "7 1/4", start: 1)))
  drill.submit([size("8 1/4")])
  drill.advance(1)
  answer_right(edit drill)
  expect drill.purpose == :practice and not drill.has_labels
}

test "a tiebreak in the middle of lessons doesn't end them" {
  var drill = Drill(:single(job(:read, "7 1/4", start: 3)))
  drill.submit([size("10 1/4")])
  drill.advance(1)
  for _ in 0..each(0, 1, 2) { answer_right(edit drill) }

  // He ignores the start again, but at the 1 that could be the wrong inch too.
  drill.work = :single(job(:read, "7 1/4", start: 1))
  drill.submit([size("8 1/4")])
  drill.advance(2)
  expect drill.purpose == :tiebreak
  drill.submit(if each(true, false) { drill.work.right_answer() } else { [size("99'")] })
  drill.advance(3)
  for has_labels in [true, true, false] {
    expect (drill.skill, drill.has_labels) == (:offset, has_labels)
    answer_right(edit drill)
  }

  expect drill.purpose == :practice
}

test "only the first wrong piece is explained, and its lessons are single marks" (seed: u16) {
  (positions, scrap) = each(("15 3/8, 36, 47 7/16", 16), ("15 3/8, 35, 46 7/16", 328))
  var drill = after_cutting(order_a(), positions)
  expect drill.cut()?.suspects() == [:whole_inch]
  expect all_notches(drill) == [0, 1, 1, 1, 1, 0] and drill.scrap == scrap
  for purpose in [Purpose.first_lesson, :last_lesson, :recheck] {
    drill.advance(Int(seed) * 4 + drill.number)
    expect (drill.purpose, drill.skill) == (purpose, :whole_inch)
    expect drill.work is :single(question) and question.task == :mark
    drill.submit(drill.work.right_answer())
  }
}

test "a tick or the saw is settled by a two-piece tiebreak" (seed: u16) {
  var drill = after_cutting(band_order(), "14 1/4, 30 7/8")
  expect drill.cut()?.suspects() == [:counting, :saw] and all_notches(drill) == [1, 1, 1, 1, 1, 0]
  drill.advance(seed)
  drill.show_labels()
  expect drill.purpose == :tiebreak and drill.work.size() == 2 and not drill.has_labels

  // He may miscount on both pieces, or only on the second.
  habit = each(Slip.tick_under, Slip.kerf_forgotten)
  var answer = with_habit(drill.work, habit)
  if each(false, true) { answer[0] = drill.work.first().piece }
  drill.submit(answer)
  expect drill.cut()?.suspects() == [habit.skill]
}

type Reply = right | no_room | wild | tie

test "lessons on the saw after an order are two-piece orders, however often they start" (
  replies: List<Reply>,
  seed: u16,
) {
  set_time_limit(120s)
  var drill = after_cutting(order_a(), "14 3/8, 34 7/8, 46 3/16")
  var rights_in_a_row = 0
  for reply in replies {
    drill.advance(Int(seed) * 1000 + drill.number)
    if rights_in_a_row == 3 {
      expect drill.purpose == :practice
      return
    }

    expect drill.work.size() == 2 and drill.skill == :saw
    expect drill.has_labels == (drill.purpose != :tiebreak and rights_in_a_row < 2)
    second = drill.work.question(1)
    tie = Slip.all
      .filter_map(slip => slip.answer_to(second))
      .first_where(answer => slips.suspects(second, answer).size > 1)
    length = match reply {
      :no_room => second.piece - second.kerf()
      :wild => second.piece + 5 * 16
      :tie => tie else second.piece
      :right => second.piece
    }

    is_lesson_passed = length == second.piece and drill.purpose != :tiebreak
    rights_in_a_row = if is_lesson_passed { rights_in_a_row + 1 } else { 0 }
    drill.submit([drill.work.first().piece, length])
  }
}

// app.tests follows it on the page.
test "the example in README.md holds for every opening board" {
  var drill = Drill(:single(job(:read, "{each(11..41)} {each(11..16)}/16")))
  right = drill.work.first().right_answer()
  drill.submit([size("9")])
  expect drill.scrap == size("9")
  drill.try_again(drill.entry() else panic("it was cut"))
  drill.submit([right + 16])
  expect drill.cut()?.suspects() == [:whole_inch] and drill.scrap == size("10")
  for purpose in [Purpose.first_lesson, :last_lesson, :recheck] {
    drill.advance(4 * right + drill.number)
    question = drill.work.first()
    expect (drill.purpose, question.task, question.start_inch) == (purpose, :read, 0)
    drill.submit(drill.work.right_answer())
  }

  expect all_notches(drill) == [1, 0, 0, 0, 0, 0]
}
