import ../helpers { cut_at, each_piece, job, on_order, opening, order_a, size, with_habit }
import ../order { Place }

test "a miss clears the skill that was asked and the one that's to blame" {
  var drill = opening()
  for _ in 0..6 { answer_right(edit drill) }
  drill.work = :single(job(:read, "7 3/16"))
  drill.submit([size("7 3/8")])
  expect Skill.all.map(skill => drill.mastery.notches(skill)) == [0, 1, 0, 1, 1, 1]
}

test "a right order earns one notch, for the saw's width" {
  drill = after_cutting(order_a(), "14 3/8, 35, 46 7/16")
  expect all_notches(drill) == [1, 1, 1, 1, 1, 2] and drill.scrap == 0
}

test "an order with labels neither earns a notch nor loses one" {
  var drill = on_order(order_a(), notches: 1)
  drill.show_labels()
  drill.submit(cut_at(order_a(), each("14 3/8, 35, 46 7/16", "15 3/8, 35, 46 7/16")))
  expect drill.answer is not none and all_notches(drill) == [1; 6]
}

test "another try neither earns a notch nor loses one, and isn't the mark in eighths" {
  var drill = Drill(:single(job(:mark, "20 3/8")))
  for skill in Skill.all { drill.mastery.add_notch(skill) }
  answer_tries(edit drill, ["30", "20 3/16", "20 3/8"])
  expect Skill.all.map(skill => drill.mastery.notches(skill)) == [0, 1, 1, 1, 1, 1]
  expect drill.eighths == :owed and not drill.can_try_again()

  // Nor is it taken for that later, from the cut list.
  drill.advance(1)
  drill.submit([1])
  expect drill.eighths == :owed
}

test "a hand who copies each answer from its verdict earns nothing" (seed: u16) {
  var drill = opening()
  for turn in 0..30 {
    drill.submit(each_piece(drill.work, _ => 1))
    drill.try_again(drill.entry() else panic("it was cut"))
    drill.submit(drill.work.right_answer())
    drill.advance(Int(seed) * 30 + turn)
  }

  expect drill.number == 31 and Skill.all.all(skill => drill.mastery.notches(skill) == 0)
}

test "lengths that can't come from the board aren't taken" {
  var drill = on_order(order_a())
  answers: List<List<Length>> = [[], [230], [230, 328], [230, 0, 181], [230, 328, 589]]
  for answer in answers { drill.submit(answer) }
  expect drill == on_order(order_a())
}

test "old tries are dropped, but their scrap stays in the tally" {
  var drill = opening()
  for turn in 0..105 {
    drill.submit([drill.work.first().right_answer() + 1])
    drill.advance(turn)
  }

  expect (drill.entries.size, drill.entries[0].number, drill.scrap) == (100, 6, 105)
  expect json.try_decode<Drill>(json.encode(drill)) == drill
}

test "eighteen right answers clear a hand, and waste nothing" (seed: u16) {
  var drill = opening()
  for turn in 0..18 {
    expect not drill.mastery.is_complete()
    drill.submit(drill.work.right_answer())
    drill.advance(Int(seed) * 18 + turn)
  }

  expect drill.is_cleared() and drill.scrap == 0
  expect drill.entries.count(entry => entry.work is :order(_)) == 1
}

test "a hand who halves the even ticks that he marks on a bare tape isn't cleared" (seed: u16) {
  set_time_limit(120s)
  var drill = opening()
  for turn in 0..300 {
    answer = each_piece(drill.work, question => {
      halves = marks_even_ticks(question) and not drill.has_labels
      question.right_answer() - (if halves { question.piece % 16 / 2 } else { 0 })
    })

    drill.submit(answer)
    expect not drill.is_cleared()
    drill.advance(Int(seed) * 300 + turn)
  }
}

type Dodge = halve | miss_wildly | use_labels

// His notches may come from anywhere, such as a save from before this was a rule.
test "nobody is cleared without marking an eighth on a bare tape" (
  notches: [mastery.Notches; 6],
  dodge: Dodge,
  moves: List<Move>,
  seed: u16,
) {
  set_time_limit(120s)
  var drill = opening()
  for at, skill in Skill.all {
    for _ in 0..(if seed % 2 == 0 { notches[at] } else { 3 }) { drill.mastery.add_notch(skill) }
  }

  if drill.mastery.is_complete() { drill.mastery.clear(Skill.all[seed / 2 % 6]) }
  for turn, move in moves + List.filled(40, Move.right) {
    question = drill.work.first()
    if move == :show_labels { drill.show_labels() }
    var answer = match move {
      :slip(slip) => with_habit(drill.work, slip)
      else => drill.work.right_answer()
    }

    is_eighth = question.task == :mark and question.piece % 16 is 2 | 6 | 10 | 14
    if drill.work is :single(_) and is_eighth and not drill.has_labels {
      if dodge == :use_labels { drill.show_labels() }
      if not drill.has_labels {
        answer[0] =
          question.piece + (if dodge == :halve { -(question.piece % 16 / 2) } else { 5 * 16 })
      }
    }

    drill.submit(answer)
    expect not drill.is_cleared()
    drill.advance(Int(seed) * 1000 + turn)
  }
}

test "an order doesn't stand in for the mark in eighths" {
  expect after_cutting(order_a(), "14 3/8, 35, 46 7/16").eighths == :owed
}

test "a hand who leaves no room for the saw on a bare tape isn't cleared" (
  takes_orders: Bool,
  seed: u16,
) {
  set_time_limit(120s)
  var drill = opening()
  for turn in 0..300 {
    var answer = drill.work.right_answer()
    if drill.work is :order(order) and not drill.has_labels {
      end_to_end =
        List.filled_by(answer.size, at => Place.of(answer[..at + 1].sum(size => Int(size))))
      answer = order.cut(end_to_end)
    }

    drill.submit(answer)
    expect not drill.is_cleared()
    if takes_orders and turn % 7 == 0 { drill.take_order(Int(seed) * 300 + turn) }
    drill.advance(Int(seed) * 300 + turn)
  }

  expect drill.entries.any(entry => entry.work is :order(_))
}

test "an order that's filled early is the only one that he has to fill" (seed: u16) {
  var drill = opening()
  for turn in 0..18 {
    drill.submit(drill.work.right_answer())
    if turn == 0 { drill.take_order(seed) } else { drill.advance(Int(seed) * 18 + turn) }
  }

  expect drill.is_cleared() and drill.entries.count(entry => entry.work is :order(_)) == 1
}

test "an order that's filled at the second try isn't the one that he owes" {
  var drill = on_order(order_a(), notches: 2)
  drill.submit(cut_at(order_a(), "14 3/8, 35, 71 7/8"))
  drill.try_again(drill.entry() else panic("it was cut"))
  drill.submit(drill.work.right_answer())
  expect drill.orders == :owed and drill.mastery.notches(:saw) == 0
}
