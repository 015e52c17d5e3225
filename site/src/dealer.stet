// Makes up questions, each with a trap for one skill.
import random { Rng }
import ./length { foot, inch }
import ./order { Item, Order }
import ./question { Question, Saw }
import ./slips { Skill, Slip }

const saws: List<Saw> = [:chop, :chop, :chop, :band, :beam]

// Holding the board at the 1, or "burning an inch", is by far the most usual offset.
const starts = [1, 1, 1, 2, 3, 10]

// What a question on sixteenths ends in. Only eighths can be taken for sixteenths.
pub type Fractions = mixed | odd_sixteenths | eighths

// With `may_offset`, a question on any skill might start past zero, so that he learns to look.
pub fn deal(
  skill: Skill,
  is_mark: Bool,
  edit rng: Rng,
  may_offset: Bool = false,
  fractions: Fractions = :mixed,
) -> Question {
  claim skill.is_tested_by(result)
  claim if skill == :sixteenths and fractions == :eighths {
    result.piece % 4 == 2 and Slip.ticks_halved.answer_to(result) is not none
  }

  claim never panics

  is_offset = skill == :offset or (may_offset and rng.chance(0.5))
  Question {
    task: if skill == :saw {
      :add_saw(pick(saws, edit rng))
    } else if is_mark {
      :mark
    } else {
      :read
    },
    piece: whole_inches(skill, edit rng) + ticks(skill, fractions, edit rng),
    start_inch: if is_offset { pick(starts, edit rng) } else { 0 },
    is_in_feet: skill == :feet,
  }
}

pub fn deal_order(pieces: Int, edit rng: Rng, may_offset: Bool = false) -> Order {
  require 2 <= pieces <= 4

  claim result.items.size == pieces
  claim never panics

  // These leave some of the board, so that a piece that's too long can still be cut.
  most_inches = if pieces == 2 { 30 } else if pieces == 3 { 20 } else { 15 }
  var items = List<Item>()
  for _ in 0..pieces {
    piece = rng.between(11, most_inches) * inch + rng.between(1, 15)
    items.push(Item { piece, is_in_feet: piece > foot + inch and rng.chance(0.4) })
  }

  is_offset = may_offset and rng.chance(0.5)
  Order {
    saw: pick(saws, edit rng),
    items,
    start_inch: if is_offset { pick(starts, edit rng) } else { 0 },
  }
}

fn whole_inches(skill: Skill, edit rng: Rng) -> Int {
  match skill {
    // With a single digit of inches, 3' 5" looks like 35.
    :feet => rng.between(1, 4) * foot + rng.between(1, 9) * inch
    else => rng.between(11, 40) * inch
  }
}

fn ticks(skill: Skill, fractions: Fractions, edit rng: Rng) -> Int {
  match skill {
    :whole_inch => rng.between(11, 15)          // The nearest number is the wrong one.
    :counting => pick([5, 7, 9, 11], edit rng)  // These are the furthest from a whole inch.
    // These make sense with either bottom.
    :sixteenths => match fractions {
      :mixed => pick([3, 5, 6, 7, 10], edit rng)
      :odd_sixteenths => pick([3, 5, 7], edit rng)
      :eighths => pick([6, 10, 14], edit rng)
    }
    else => rng.between(1, 15)
  }
}

fn pick<T: Copy>(choices: [T], edit rng: Rng) -> T {
  require not choices.is_empty()

  choices[rng.below(choices.size)]
}
