fn mastered(skills: [Skill]) -> Mastery {
  var mastery = Mastery()
  for skill in skills {
    for _ in 0..3 { mastery.add_notch(skill) }
  }

  mastery
}

test "the third notch masters a skill, and clearing it loses them all" {
  var mastery = mastered([:saw])
  for expected in [1, 1, 2, 2] {
    mastery.add_notch(:feet)
    expect mastery.count() == expected
  }

  mastery.clear(:feet)
  expect mastery.notches(:feet) == 0 and mastery.has(:saw)
}

test "mastered skills sit out until they all are" {
  expect mastered([:counting, :sixteenths]).skill_after(:whole_inch) == :offset
  expect mastered([:saw]).skill_after(:feet) == :whole_inch
  expect mastered(Skill.all[1..]).skill_after(:whole_inch) == :whole_inch
  expect mastered(Skill.all).skill_after(:whole_inch) == :counting
}
