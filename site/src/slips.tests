import ./helpers { band_order, job, order_a, size }

fn slips_for(question: Question, answer: Str) -> List<Slip> {
  Slip.all.filter(slip => slip.answer_to(question) == size(answer))
}

test "counting from the wrong inch" {
  expect slips_for(job(:read, "7 3/4"), "8 3/4") == [:inch_after]
  expect slips_for(job(:read, "7 3/4"), "6 3/4") == [:inch_before]
  expect slips_for(job(:read, "7 3/4"), "8 1/4") == [:counted_back]
  expect slips_for(job(:mark, "7 3/4"), "6 1/4") == [:counted_back]
  expect slips_for(job(:read, "7 3/4"), "7 1/4") == [:mirrored]
}

test "miscounting by a tick" {
  expect slips_for(job(:read, "7 9/16"), "7 5/8") == [:tick_over]
  expect slips_for(job(:read, "7 9/16"), "7 1/2") == [:tick_under]
}

test "mixing sixteenths with eighths" {
  expect slips_for(job(:read, "7 3/16"), "7 3/8") == [:ticks_doubled]
  expect slips_for(job(:mark, "7 3/8"), "7 3/16") == [:ticks_halved]
  expect slips_for(job(:add_saw(:beam), "7 1/4"), "7 5/8") == [:kerf_doubled]
  expect slips_for(job(:add_saw(:chain), "7 1/4"), "7 7/16") == [:kerf_halved]
}

test "ignoring the start makes a reading long and a marked piece short" {
  expect slips_for(job(:read, "7 3/16", start: 3), "10 3/16") == [:start_ignored]
  expect slips_for(job(:mark, "7 3/16", start: 3), "4 3/16") == [:start_ignored]
  expect slips_for(job(:read, "7 3/16", start: 3), "13 3/16") == [:start_reversed]
}

test "mixing feet with inches" {
  in_feet = job(each(:read, :mark), "3' 5 1/4", is_in_feet: true)
  expect slips_for(in_feet, "35 1/4") == [:feet_joined]
  expect slips_for(in_feet, "5 1/4") == [:feet_dropped]
  expect slips_for(job(:read, "41 1/4"), "4' 1 1/4") == [:inches_split]
  expect slips_for(job(:read, "41 1/4"), "41 1/4'") == [:inches_as_feet]
}

test "losing the saw's width" {
  expect slips_for(job(:add_saw(:chop), "7 5/16"), "7 5/16") == [:kerf_forgotten]
  expect slips_for(job(:add_saw(:chop), "7 5/16"), "7 3/16") == [:kerf_subtracted]
}

test "a miss can have one explanation, two or none" {
  burnt_inch = job(:read, "7 1/2", start: 1)
  expect suspects(burnt_inch, size("8 1/2")) == [:whole_inch, :offset]
  expect suspects(burnt_inch, size("7 1/4")) == [:sixteenths]
  expect suspects(burnt_inch, size("20")) == []
}

test "a slip that would put the pencil off the board predicts nothing" {
  expect Slip.start_ignored.answer_to(job(:mark, "7 3/16", start: 10)) is none
}

test "an order's first piece is explained as a single mark" {
  expect suspects(order_a().question(0), size("15 3/8")) == [:whole_inch]
  expect suspects(order_a().question(0), size("14 1/4")) == []
  expect suspects(band_order().question(0), size("10 1/4")) == [:offset]
}

test "a later piece is explained as a mark from the hook, or by the saw's width" {
  second = order_a().question(1)
  expect slips_for(second, "20 3/8") == [:kerf_forgotten]
  expect slips_for(second, "20 1/4") == [:ticks_halved, :kerf_subtracted]
  expect slips_for(second, "20 5/8") == [:kerf_doubled]
  expect slips_for(second, "20 7/16") == [:tick_under, :kerf_halved]
  expect slips_for(second, "18 1/2") == [:feet_joined]
  expect slips_for(order_a().question(2), "36 3/4") == []
  expect suspects(band_order().question(1), size("16 9/16")) == [:counting, :saw]

  // The board starts at the 2, which only matters to the first piece.
  expect slips_for(band_order().question(1), "14 5/8") == []
}
