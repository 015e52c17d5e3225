import ../helpers { job, size, with_habit }

// What's asked before practice goes on, of a hand who answers rightly from now on.
fn follow_up(edit drill: Drill) -> Text {
  var asked = List<Text>()
  while not drill.can_take_order() {
    drill.advance(drill.number)
    asked.push(if drill.has_labels { drill.skill.name } else { drill.purpose.name })
    drill.submit(drill.work.right_answer())
  }

  asked.join(" ")
}

// Its answer is 20 3/8. Both 21 3/8 and 20 5/16 have two explanations, 19 3/8 is the wrong inch,
// 20 1/8 is the saw, and 9 is none of the usual mistakes.
fn with_two_ties() -> Drill { Drill(:single(job(:add_saw(:chop), "20 1/4", start: 1))) }

test "a miss on any try brings its tiebreak or its lessons, with the tiebreaks first" {
  (tries, expected) = each(
    ("9, 20 3/8", ""),
    ("20 1/8, 20 3/8", "saw saw recheck"),
    ("20 1/8, 9", "saw saw recheck"),
    ("9, 20 1/8, 20 3/8", "saw saw recheck"),
    ("20 1/8, 19 3/8, 20 3/8", "whole_inch whole_inch recheck"),
    ("20 1/8, 19 3/8, 20 1/8, 20 3/8", "saw saw recheck"),
    ("21 3/8, 20 3/8", "tiebreak"),
    ("9, 21 3/8, 9", "tiebreak"),
    ("21 3/8, 21 3/8, 21 3/8", "tiebreak"),
    ("21 3/8, 20 1/8", "tiebreak saw saw recheck"),
    ("20 1/8, 21 3/8, 20 3/8", "tiebreak saw saw recheck"),
    ("21 3/8, 20 5/16, 20 3/8", "tiebreak tiebreak"),
  )
  var drill = with_two_ties()
  answer_tries(edit drill, tries.split(',').list())
  expect follow_up(edit drill) == expected
}

test "a lesson or a recheck that's put right still starts the lessons again" {
  (tries, tiebreaks) = each(("9, 20 3/8", ""), ("21 3/8, 20 5/16, 20 3/8", "tiebreak tiebreak "))
  var drill = with_two_ties()
  drill.purpose = each(Purpose.first_lesson, Purpose.last_lesson, Purpose.recheck)
  answer_tries(edit drill, tries.split(',').list())
  expect follow_up(edit drill) == "{tiebreaks}whole_inch whole_inch recheck"
}

test "each tie's own habits show on its tiebreak, even one that's redrawn" (seed: u16) {
  var drill = with_two_ties()
  answer_tries(edit drill, ["21 3/8", "20 5/16", "20 3/8"])
  for habits in [[Slip.tick_under, :kerf_halved], [Slip.inch_after, :start_ignored]] {
    drill.advance(seed)
    if seed % 2 == 0 { expect drill.redraw(seed) }
    for habit in habits {
      expect drill.work.deciding(with_habit(drill.work, habit)).suspects() == [habit.skill]
    }

    drill.submit(drill.work.right_answer())
  }
}

test "a tiebreak that's missed and then put right still brings its lessons" {
  var drill = with_two_ties()
  drill.submit([size("21 3/8")])
  drill.advance(1)
  drill.submit(with_habit(drill.work, :start_ignored))
  drill.try_again(drill.entry() else panic("it was cut"))
  drill.submit(drill.work.right_answer())
  expect follow_up(edit drill) == "offset offset recheck"
}

test "ticks that are halved on one try and doubled on the next bring eighths" (seed: u16) {
  var drill = Drill(:single(job(:mark, "20 3/8")))
  answer_tries(edit drill, ["20 3/16", "20 3/4", "20 3/8"])
  drill.advance(seed)
  expect drill.purpose == :first_lesson and marks_even_ticks(drill.work.first())
}

test "a miss keeps its lessons through more tries than the cut list holds" {
  var drill = Drill(:single(job(:read, "7 3/16")))
  answer_tries(edit drill, ["7 3/8"] + List.filled(500, "1"))
  expect (drill.entries.size, drill.misses.size, drill.scrap) == (100, 1, 3 + 500 * 16)
  expect follow_up(edit drill) == "sixteenths sixteenths recheck"
}
