// A drill as it was saved before there were orders.
import json { Json }
import ./dealer { Fractions }
import ./drill { Purpose, Requirement }
import ./length { Length }
import ./mastery { Mastery }
import ./question { Question }
import ./slips { Skill }

pub data CutV1 { number: Int, question: Question, answer: Length, had_labels: Bool }

pub data DrillV1 {
  number: Int = 1,
  question: Question,
  skill: Skill,
  purpose: Purpose = :practice,
  interrupts_lessons: Bool = false,
  fractions: Fractions = :mixed,
  has_labels: Bool = false,
  answer: Length? = none,
  mastery: Mastery = Mastery(),
  eighths: Requirement = :unknown,
  scrap: Size = 0,
  cuts: List<CutV1> = [],
} where purpose != :tiebreak or not has_labels

pub DrillV1 is Json
