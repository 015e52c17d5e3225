import ./helpers { job, size }

test "a proposal that's just as ambiguous is passed over" {
  missed = job(:read, "7 1/4", start: 1)
  (same_tie, no_offset, clear) =
    (job(:read, "9 1/4", start: 1), job(:read, "9 1/4"), job(:read, "5 1/4", start: 3))
  expect choose(missed, size("8 1/4"), [same_tie, no_offset, clear]) == clear
}

test "a tie between one tick and half of a chop saw needs a wider saw" {
  missed = job(:add_saw(:chop), "7 5/16")
  var rng = random.new(1)
  expect slips.suspects(missed, size("7 3/8")) == [:counting, :sixteenths]
  expect choose(missed, size("7 3/8"), proposals(missed, edit rng)).task == :add_saw(:chain)
}

test "a slip that's made again has just one explanation" (missed: Question, slip: Slip, seed: u16) {
  answer = slip.answer_to(missed) else return
  var rng = random.new(seed)
  question = choose(missed, answer, proposals(missed, edit rng))
  again = slip.answer_to(question) else panic("the slip can't be made again")
  expect slips.suspects(question, again) == [slip.skill]
}

test "a second tie on the saw doesn't bring the same tiebreak again" {
  missed = job(:add_saw(:band), "20 5/16")
  var rng = random.new(1)
  first = choose(missed, size("20 5/16"), proposals(missed, edit rng))
  second = choose(missed, size("20 5/16"), proposals(missed, edit rng))
  expect first.right_answer() != second.right_answer()
}
