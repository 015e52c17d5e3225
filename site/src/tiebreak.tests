import ./dealer
import ./helpers { job, size }

test "a proposal that's just as ambiguous is passed over" {
  missed = job(:read, "7 1/4", start: 1)
  (same_tie, no_offset, clear) =
    (job(:read, "9 1/4", start: 1), job(:read, "9 1/4"), job(:read, "5 1/4", start: 3))
  expect choose(missed, size("8 1/4"), [same_tie, no_offset, clear]) == clear
}

test "a tie between one tick and half of a chop saw needs a wider saw" {
  missed = job(:add_saw(:chop), "7 5/16")
  var rng = random.new(1)
  expect slips.suspects(missed, size("7 3/8")) == [:counting, :sixteenths]
  expect choose(missed, size("7 3/8"), proposals(missed, edit rng)).task == :add_saw(:chain)
}

test "a slip that's made again has just one explanation" (missed: Question, slip: Slip, seed: u16) {
  answer = slip.answer_to(missed) else return
  var rng = random.new(seed)
  question = choose(missed, answer, proposals(missed, edit rng))
  again = slip.answer_to(question) else panic("the slip can't be made again")
  expect slips.suspects(question, again) == [slip.skill]
}

test "a second tie on the saw doesn't bring the same tiebreak again" {
  missed = job(:add_saw(:band), "20 5/16")
  var rng = random.new(1)
  first = choose(missed, size("20 5/16"), proposals(missed, edit rng))
  second = choose(missed, size("20 5/16"), proposals(missed, edit rng))
  expect first.right_answer() != second.right_answer()
}

// The claims would be met by one fixed question, which a hand would soon know by heart.
test "every tie can bring many tiebreaks, which start at the hook just when the miss did" (
  skill: Skill,
  is_mark: Bool,
  may_offset: Bool,
  seed: u32,
) {
  set_time_limit(120s)
  var rng = random.new(seed)
  missed = dealer.deal(skill, is_mark, edit rng, may_offset: may_offset)
  for slip in Slip.all {
    answer = slip.answer_to(missed) else continue
    if slips.suspects(missed, answer).size < 2 { continue }
    var seen = Set<Length>()
    for _ in 0..6 {
      question = choose(missed, answer, proposals(missed, edit rng))
      expect (question.start_inch == 0) == (missed.start_inch == 0)
      seen.add(question.right_answer())
    }

    expect seen.size >= 3
  }
}

test "after an order, each habit gives a miss that can be cut and has one explanation" (seed: u32) {
  set_time_limit(120s)
  var rng = random.new(seed)
  order = dealer.deal_order(3, edit rng, may_offset: true)
  missed = order.question(rng.below(3))
  for slip in Slip.all {
    answer = slip.answer_to(missed) else continue
    if slips.suspects(missed, answer).size < 2 { continue }
    var seen = Set<Order>()
    for _ in 0..4 {
      next = choose_order(missed, answer, order_proposals(order, missed, edit rng))
      expect next.items.size == 2 and (next.start_inch == 0) == (order.start_inch == 0)
      seen.add(next)

      // He has the habit on both pieces, wherever it can be made.
      pieces = [next.question(0), next.question(1)]
      expect next.allows(pieces.map(piece => slip.answer_to(piece) else piece.right_answer()))
      expect pieces.any(piece => slip.answer_to(piece) is not none)
      for piece in pieces {
        expect slips.suspects(piece, slip.answer_to(piece) else continue) == [slip.skill]
      }
    }

    expect seen.size >= 3
  }
}
