// How the drill takes an order.
import json
import ./drill { Drill, Purpose }
import ./helpers { band_order, cut_at, each_piece, on_order, order_a, with_habit }
import ./slips { Slip }

fn after_cutting(order: Order, places: Str) -> Drill {
  var drill = on_order(order, notches: 1)
  drill.submit(cut_at(order, places))
  drill
}

fn notches(drill: Drill) -> List<Int> { Skill.all.map(skill => Int(drill.mastery.notches(skill))) }

test "a right order earns one notch, for the saw's width" {
  drill = after_cutting(order_a(), "14 3/8, 35, 46 7/16")
  expect notches(drill) == [1, 1, 1, 1, 1, 2] and drill.scrap == 0
}

test "only the first wrong piece is explained, and its lessons are single marks" (seed: u16) {
  (places, scrap) = each(("15 3/8, 36, 47 7/16", 16), ("15 3/8, 35, 46 7/16", 328))
  var drill = after_cutting(order_a(), places)
  expect drill.cut()?.suspects() == [:whole_inch]
  expect notches(drill) == [0, 1, 1, 1, 1, 0] and drill.scrap == scrap
  for purpose in [Purpose.first_lesson, :last_lesson, :recheck] {
    drill.advance(Int(seed) * 4 + drill.number)
    expect (drill.purpose, drill.skill) == (purpose, :whole_inch)
    expect drill.work is :single(question) and question.task == :mark
    drill.submit(drill.work.right_answer())
  }
}

test "a tick or the saw is settled by a two-piece tiebreak" (seed: u16) {
  var drill = after_cutting(band_order(), "14 1/4, 30 7/8")
  expect drill.cut()?.suspects() == [:counting, :saw] and notches(drill) == [1, 1, 1, 1, 1, 0]
  drill.advance(seed)
  drill.show_labels()
  expect drill.purpose == :tiebreak and drill.work.size() == 2 and not drill.has_labels

  // He may miscount on both pieces, or only on the second.
  habit = each(Slip.tick_under, Slip.kerf_forgotten)
  var answer = with_habit(drill.work, habit)
  if each(false, true) { answer[0] = drill.work.first().piece }
  drill.submit(answer)
  expect drill.cut()?.suspects() == [habit.skill]
}

type Reply = right | no_room | wild | tie

test "lessons on the saw after an order are two-piece orders, however often they start" (
  replies: List<Reply>,
  seed: u16,
) {
  set_time_limit(120s)
  var drill = after_cutting(order_a(), "14 3/8, 34 7/8, 46 3/16")
  var rights_in_a_row = 0
  for reply in replies {
    drill.advance(Int(seed) * 1000 + drill.number)
    if rights_in_a_row == 3 {
      expect drill.purpose == :practice
      return
    }

    expect drill.work.size() == 2 and drill.skill == :saw
    expect drill.has_labels == (drill.purpose != :tiebreak and rights_in_a_row < 2)
    second = drill.work.question(1)
    tie = Slip.all
      .filter_map(slip => slip.answer_to(second))
      .first_where(answer => slips.suspects(second, answer).size > 1)
    length = match reply {
      :no_room => second.piece - second.kerf()
      :wild => second.piece + 5 * 16
      :tie => tie else second.piece
      :right => second.piece
    }

    is_lesson_passed = length == second.piece and drill.purpose != :tiebreak
    rights_in_a_row = if is_lesson_passed { rights_in_a_row + 1 } else { 0 }
    drill.submit([drill.work.first().piece, length])
  }
}

test "an order with labels neither earns a notch nor loses one" {
  var drill = on_order(order_a(), notches: 1)
  drill.show_labels()
  drill.submit(cut_at(order_a(), each("14 3/8, 35, 46 7/16", "15 3/8, 35, 46 7/16")))
  expect drill.answer is not none and notches(drill) == [1; 6]
}

test "an order doesn't stand in for the mark in eighths" {
  expect after_cutting(order_a(), "14 3/8, 35, 46 7/16").eighths == :owed
}

test "lengths that can't come from the board aren't taken" {
  var drill = on_order(order_a())
  answers: List<List<Length>> = [[], [230], [230, 328], [230, 0, 181], [230, 328, 589]]
  for answer in answers { drill.submit(answer) }
  expect drill == on_order(order_a())
}

test "a save whose answer doesn't fit its order isn't read" {
  saved = json.encode(after_cutting(order_a(), "14 3/8, 35, 46 7/16"))
  expect json.try_decode<Drill>(saved) is not none
  expect json.try_decode<Drill>(saved.replace(",181]", each("]", ",589]"))) is none
}
