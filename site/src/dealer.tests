test "every question can be missed through the skill that it's for" (
  skill: Skill,
  is_mark: Bool,
  may_offset: Bool,
  seed: u32,
) {
  var rng = random.new(seed)
  question = deal(skill, is_mark, edit rng, may_offset: may_offset)
  expect Slip.all.any(slip => slip.skill == skill and slip.answer_to(question) is not none)
  expect question.allows(question.right_answer())
}

// Any question at all can be missed through these three, so the claim on `deal` asks nothing of
// them.
test "a question on the inch, the ticks or sixteenths has that skill's trap" (
  is_mark: Bool,
  may_offset: Bool,
  seed: u32,
) {
  var rng = random.new(seed)
  skill = each(Skill.whole_inch, Skill.counting, Skill.sixteenths)
  past = deal(skill, is_mark, edit rng, may_offset: may_offset).end() % 16
  expect match skill {
    // The next number is nearer than the one that's been passed.
    :whole_inch => past > 8
    // It's a smallest tick, and a long count from either inch.
    :counting => past % 2 == 1 and 4 < past < 12
    // Its top is a number of eighths too, and mixing them up isn't just a tick out.
    else => past > 2 and (past < 8 or past % 2 == 0)
  }
}

test "orders vary in their saw, their start and how their pieces are written" {
  var rng = random.new(1)
  pieces = each(2, 3, 4)
  var orders = List<Order>()
  for _ in 0..100 { orders.push(deal_order(pieces, edit rng, may_offset: true)) }
  expect orders.all(order => order.items.size == pieces)
  expect Set.of(orders.map(order => order.saw)).size == 3
  expect 20 < orders.count(order => order.start_inch == 0) < 80
  expect 10 < orders.count(order => order.items[1].is_in_feet) < 80
}
