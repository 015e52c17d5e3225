import ../helpers { each_piece, job, opening, order_a, with_habit }

test "a drill is saved and read back unchanged, wherever it stands" (moves: List<Move>) {
  var drill = opening()
  for turn, move in moves {
    match move {
      :right => drill.submit(drill.work.right_answer())
      :slip(slip) => drill.submit(with_habit(drill.work, slip))
      :guess(answer) => drill.submit(each_piece(drill.work, _ => answer))
      :show_labels => drill.show_labels()
      :go_on => drill.advance(turn)
      :take_order => drill.take_order(turn)
      :try_again => drill.try_again(drill.entry() else continue)
    }

    expect json.try_decode<Drill>(json.encode(drill)) == drill
    expect drill.scrap == drill.entries.flat_map(entry => entry.cuts()).sum(cut => Int(cut.waste()))
      or (drill.entries[0].number, drill.entries[0].attempt) != (1, 1)
  }
}

test "a save from before orders keeps all that it had" {
  saved = `{"number":7,"question":{"task":"read","piece":326,"start_inch":1,"is_in_feet":true},`
    + `"skill":"sixteenths","purpose":"tiebreak","interrupts_lessons":true,"fractions":"eighths",`
    + `"has_labels":false,"answer":342,"mastery":{"earned":[["feet",2]]},"eighths":"passed",`
    + `"scrap":16,"cuts":[{"number":6,"question":{"task":{"add_saw":"chop"},"piece":325},`
    + `"answer":327,"had_labels":true}]}`
  var mastery = Mastery()
  for _ in 0..2 { mastery.add_notch(:feet) }
  expect json.decode_saved<Drill>(saved) == Drill {
    number: 7,
    work: :single(job(:read, "20 3/8", start: 1, is_in_feet: true)),
    skill: :sixteenths,
    purpose: :tiebreak,
    interrupts_lessons: true,
    fractions: :eighths,
    answer: [342],
    mastery,
    eighths: :passed,
    scrap: 16,
    entries: [
      Entry {
        number: 6,
        work: :single(job(:add_saw(:chop), "20 5/16")),
        answer: [327],
        had_labels: true,
      },
    ],
  }
}

test "a save whose answer doesn't fit its order isn't read" {
  saved = json.encode(after_cutting(order_a(), "14 3/8, 35, 46 7/16"))
  expect json.try_decode<Drill>(saved) is not none
  expect json.try_decode<Drill>(saved.replace(",181]", each("]", ",589]"))) is none
}
