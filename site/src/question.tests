test "the right answer leaves out the start and takes in the saw" {
  expect Question { task: :read, piece: 100, start_inch: 2 }.right_answer() == 100
  expect Question { task: :add_saw(:chop), piece: 100, start_inch: 2 }.right_answer() == 102
}

test "a short piece is all scrap, and a long one is trimmed" {
  question = Question { task: :read, piece: 100 }
  expect [99, 100, 103].map(answer => question.waste(answer)) == [99, 0, 3]
  expect question.waste(40 * foot) == 1152 - 100
}
