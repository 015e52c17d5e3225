import ../helpers { cut_at, job, on_order, opening, order_a, size, with_habit }

test "odd sixteenths are still practiced for that skill, both read and marked" {
  var drill = opening()
  for _ in 0..120 { answer_right(edit drill) }

  // The skills take turns, and the first is the right inch.
  asked = drill.entries.filter(entry => entry.number % 6 == 3).map(entry => entry.work.first())
  odd = asked.filter(question => question.piece % 2 == 1)
  expect odd.any(question => question.task == :read) and odd.any(question => question.task == :mark)
}

test "another question can be drawn in place of any tiebreak" (
  missed: Question,
  slip: Slip,
  seed: u16,
) {
  var drill = Drill(:single(missed))
  drill.submit([slip.answer_to(missed) else return])
  drill.advance(seed)
  expect drill.redraw(seed) == (drill.purpose == :tiebreak)
}

test "after 3/8 is marked at 3/16, the lessons and the recheck ask for even ticks" (seed: u16) {
  var drill = Drill(:single(job(:mark, "20 3/8")))
  drill.submit([size("20 3/16")])
  drill.advance(seed)
  for purpose in [
    Purpose.first_lesson,
    :last_lesson,
    :recheck,
    :first_lesson,
    :last_lesson,
    :recheck,
  ] {
    expect drill.purpose == purpose and marks_even_ticks(drill.work.first())
    drill.submit([drill.work.first().piece + (if purpose == :recheck { 5 * 16 } else { 0 })])
    drill.advance(Int(seed) * 8 + drill.number)
  }
}

type Reply = right | doubled | halved | wild | tie

test "for as long as lessons on a mix-up go on, it would miss again" (
  is_mark: Bool,
  replies: List<Reply>,
  seed: u16,
) {
  set_time_limit(120s)
  var drill = Drill(:single(job(if is_mark { :mark } else { :read }, "20 3/8")))
  var mix_ups = Set<Slip>()
  for reply in [each(Reply.doubled, Reply.halved)] + replies {
    // An inch too long on a board held at the 1 has two explanations, on either task.
    if reply == :tie and drill.purpose != :tiebreak {
      drill.work = :single(Question { ..drill.work.first(), start_inch: 1 })
    }

    slip: Slip? = match reply {
      :doubled => :ticks_doubled
      :halved => :ticks_halved
      :tie if drill.purpose != :tiebreak => :inch_after
      else => none
    }

    right = drill.work.first().right_answer()
    answer = slip?.answer_to(drill.work.first())
      else if reply == :wild { right + 5 * 16 } else { right }
    drill.submit([answer])
    if slips.suspects(drill.work.first(), answer) == [:sixteenths] {
      mix_ups.add(slip else panic("only a mix-up points to sixteenths"))
    }

    drill.advance(Int(seed) * 1000 + drill.number)
    if drill.purpose == :practice or drill.skill != :sixteenths { return }
    if drill.purpose == :tiebreak { continue }
    expect (drill.work.first().task == :mark) == is_mark
    for mix_up in mix_ups { expect mix_up.answer_to(drill.work.first()) is not none }

    // To take sixteenths for eighths, he needs a length in sixteenths whose top would do for both.
    if not mix_ups.has(:ticks_halved) { expect drill.work.first().piece % 16 is 3 | 5 | 7 }
  }
}

fn reloaded(drill: Drill) -> Drill {
  json.try_decode<Drill>(json.encode(drill)) else panic("a drill reads back")
}

// Goes on from a miss through both lessons to the recheck, and returns all the right lengths that
// he was shown on the way.
fn take_lessons(edit drill: Drill, seed: Int, reloads: Bool) -> List<Int> {
  var shown = List<Int>()
  for step in 0..3 {
    for length in drill.work.right_answer() { shown.push(length) }
    drill.submit(drill.work.right_answer())
    if reloads { drill = reloaded(drill) }
    drill.advance(3 * seed + step)
  }

  shown
}

test "the recheck of a mark in eighths is neither the missed board nor a lesson" {
  set_time_limit(120s)
  reloads = each(false, true)
  for seed in 0..300 {
    var drill = Drill(:single(job(:mark, "20 3/8")), skill: :sixteenths)
    drill.submit([size("20 3/16")])
    shown = take_lessons(edit drill, seed, reloads)
    :single(question) = drill.work else panic("it's a single mark")
    expect drill.purpose == :recheck and drill.labels() is none
    expect question.task == :mark and question.piece % 4 == 2
    expect not shown.has(question.piece)
  }
}

test "no piece of an order's recheck is as long as a piece of the three questions before it" {
  set_time_limit(120s)
  for seed in 0..300 {
    var drill = on_order(order_a())
    drill.submit(cut_at(order_a(), "14 3/8, 34 7/8, 46 3/16"))
    shown = take_lessons(edit drill, seed, false)
    :order(order) = drill.work else panic("it's an order")
    expect (drill.purpose, drill.skill) == (:recheck, :saw)
    expect not order.items.any(item => shown.has(item.piece))
  }
}

test "a recheck that's redrawn is unlike the one that it replaces, and the three before that" {
  set_time_limit(120s)
  missed = each(Drill(:single(job(:mark, "20 3/8"))), on_order(order_a()))
  for seed in 0..300 {
    var drill = copy missed
    drill.submit(
      with_habit(drill.work, if drill.skill == :saw { :kerf_forgotten } else { :ticks_halved })
    )
    var shown = take_lessons(edit drill, seed, false)
    for length in drill.work.right_answer() { shown.push(length) }
    expect drill.purpose == :recheck and drill.redraw(1000 + seed)
    expect not drill.work.right_answer().any(length => shown.has(length))
  }
}

test "a miss is remembered for its recheck through more tries than the cut list holds" {
  set_time_limit(120s)
  var missed = Drill(:single(job(:mark, "20 3/8")))
  for _ in 0..120 {
    if missed.entry() is some(miss) { missed.try_again(miss) }
    missed.submit([size("20 3/16")])
  }

  for seed in 0..300 {
    var drill = copy missed
    shown = take_lessons(edit drill, seed, false)
    expect drill.purpose == :recheck and not shown.has(drill.work.first().piece)
  }
}
