import ./helpers { job }

test "each slip is explained with the question's own numbers" {
  read = job(:read, "7 3/8", start: 2)
  expect explain(:inch_after, read)
    == "The piece ends between 9 and 10. Count on from the lower one."
  expect explain(:mirrored, read).ends_with("Go forward 6 ticks from 9, and never back.")
  expect explain(:tick_over, read).ends_with("From 9 it's 6 ticks.")
  expect explain(:ticks_halved, read).ends_with("so 3/8 is 6 ticks and not 3.")
  expect explain(:start_ignored, read).ends_with(`so take 2" off.`)
  expect explain(:start_ignored, job(:mark, "7", start: 3)).ends_with(`so mark 3" further on.`)
  expect explain(:kerf_halved, job(:add_saw(:chop), "7")).ends_with(`the saw's 1/8" is 2 ticks.`)

  feet = job(:read, "41 1/4", is_in_feet: true)
  expect explain(:feet_joined, feet).ends_with(`so 3' 5" is 41".`)
  expect explain(:inch_before, feet).starts_with("The piece ends between 3F 5 and 3F 6.")
}

test "the working for a mark ends at a position on the tape" {
  terms = working(job(:mark, "3' 5 3/8", start: 1, is_in_feet: true))
  expect terms.map(term => term.sign + term.value) == [`3' 5 3/8"`, `+1"`, `=42"`, `+3/8"`]
}
