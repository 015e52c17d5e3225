import ./slips { Slip }

test "every question can be missed through the skill that it's for" (
  skill: Skill,
  is_mark: Bool,
  may_offset: Bool,
  seed: u32,
) {
  var rng = random.new(seed)
  question = deal(skill, is_mark, edit rng, may_offset: may_offset)
  expect Slip.all.any(slip => slip.skill == skill and slip.answer_to(question) is not none)
  expect question.allows(question.right_answer())
}
