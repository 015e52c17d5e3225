// A recheck can't be answered from memory.
import json
import ./drill { Drill }
import ./helpers { cut_at, job, on_order, order_a, size }

fn reloaded(drill: Drill) -> Drill {
  json.try_decode<Drill>(json.encode(drill)) else panic("a drill reads back")
}

// Goes on from a miss through both lessons to the recheck, and returns all the right lengths that
// he was shown on the way.
fn take_lessons(edit drill: Drill, seed: Int, reloads: Bool) -> List<Int> {
  var shown = List<Int>()
  for step in 0..3 {
    for length in drill.work.right_answer() { shown.push(length) }
    drill.submit(drill.work.right_answer())
    if reloads { drill = reloaded(drill) }
    drill.advance(3 * seed + step)
  }

  shown
}

test "the recheck of a mark in eighths is neither the missed board nor a lesson" {
  set_time_limit(120s)
  reloads = each(false, true)
  for seed in 0..300 {
    var drill = Drill(:single(job(:mark, "20 3/8")), skill: :sixteenths)
    drill.submit([size("20 3/16")])
    shown = take_lessons(edit drill, seed, reloads)
    :single(question) = drill.work else panic("it's a single mark")
    expect drill.purpose == :recheck and drill.labels() is none
    expect question.task == :mark and question.piece % 4 == 2
    expect not shown.has(question.piece)
  }
}

test "no piece of an order's recheck is as long as a piece of the three questions before it" {
  set_time_limit(120s)
  for seed in 0..300 {
    var drill = on_order(order_a())
    drill.submit(cut_at(order_a(), "14 3/8, 34 7/8, 46 3/16"))
    shown = take_lessons(edit drill, seed, false)
    :order(order) = drill.work else panic("it's an order")
    expect (drill.purpose, drill.skill) == (:recheck, :saw)
    expect not order.items.any(item => shown.has(item.piece))
  }
}

test "a recheck that's redrawn is unlike the one that it replaces, and the three before that" {
  set_time_limit(120s)
  missed = each(Drill(:single(job(:mark, "20 3/8"))), on_order(order_a()))
  for seed in 0..300 {
    var drill = copy missed
    drill.submit(
      helpers.with_habit(
        drill.work,
        if drill.skill == :saw { :kerf_forgotten } else { :ticks_halved },
      )
    )
    var shown = take_lessons(edit drill, seed, false)
    for length in drill.work.right_answer() { shown.push(length) }
    expect drill.purpose == :recheck and drill.redraw(1000 + seed)
    expect not drill.work.right_answer().any(length => shown.has(length))
  }
}

test "a miss is remembered for its recheck through more tries than the cut list holds" {
  set_time_limit(120s)
  var missed = Drill(:single(job(:mark, "20 3/8")))
  for _ in 0..120 {
    if missed.entry() is some(miss) { missed.try_again(miss) }
    missed.submit([size("20 3/16")])
  }

  for seed in 0..300 {
    var drill = copy missed
    shown = take_lessons(edit drill, seed, false)
    expect drill.purpose == :recheck and not shown.has(drill.work.first().piece)
  }
}
