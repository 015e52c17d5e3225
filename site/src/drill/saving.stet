// How a drill is saved, and how an older save is read.
part of drill

pub Drill is Json {
  is_saved = true
  version = 2
  entries as "cuts"

  fn upgrade(take old: DrillV1) -> Drill {
    Drill {
      number: old.number,
      work: :single(old.question),
      skill: old.skill,
      purpose: old.purpose,
      interrupts_lessons: old.interrupts_lessons,
      fractions: old.fractions,
      has_labels: old.has_labels,
      answer: if old.answer is some(answer) { [answer] } else { none },
      mastery: old.mastery,
      eighths: old.eighths,
      scrap: old.scrap,
      entries: old.entries.map(entry => Entry {
        number: entry.number,
        work: :single(entry.question),
        answer: [entry.answer],
        had_labels: entry.had_labels,
      }),
    }
  }
}

// A drill as it was saved before there were orders.
pub data DrillV1 {
  number: Int = 1,
  question: Question,
  skill: Skill,
  purpose: Purpose = :practice,
  interrupts_lessons: Bool = false,
  fractions: Fractions = :mixed,
  has_labels: Bool = false,
  answer: Length? = none,
  mastery: Mastery = Mastery(),
  eighths: Requirement = :unknown,
  scrap: Size = 0,
  entries: List<EntryV1> = [],
} where purpose != :tiebreak or not has_labels

pub data EntryV1 { number: Int, question: Question, answer: Length, had_labels: Bool }

pub DrillV1 is Json { entries as "cuts" }
