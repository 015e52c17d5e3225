// How far along each skill is.
import json { Json }
import ./slips { Skill }

pub const notches_needed = 3

pub type Notches = Int where 0 <= it <= notches_needed

pub type Mastery { earned: Map<Skill, Notches> = Map() }

pub Mastery is Json

pub fn Mastery.new() -> Mastery { Mastery {} }

pub fn Mastery.notches(self, skill: Skill) -> Notches { @earned.get(skill) else 0 }

pub fn Mastery.has(self, skill: Skill) -> Bool {
  claim result == (@notches(skill) == 3)

  @notches(skill) == notches_needed
}

pub fn Mastery.count(self) -> Int {
  claim result == Skill.all.count(skill => @notches(skill) == 3)

  Skill.all.count(skill => @has(skill))
}

pub fn Mastery.is_complete(self) -> Bool {
  // It takes all six skills, with three notches each.
  claim result == every skill: Skill { @notches(skill) == 3 }
  claim result == (@total() == 18)

  Skill.all.all(skill => @has(skill))
}

pub spec fn Mastery.total(self) -> Int { Skill.all.sum(skill => @notches(skill)) }

pub fn Mastery.add_notch(edit self, skill: Skill) {
  @earned[skill] = min(@notches(skill) + 1, notches_needed)
}

pub fn Mastery.clear(edit self, skill: Skill) { @earned[skill] = 0 }

// The skills take turns. Those that are mastered sit out, until they all are.
pub fn Mastery.skill_after(self, last: Skill) -> Skill {
  claim if @has(result) { @is_complete() }

  // No skill that needs practice is passed over, or he might never be cleared.
  claim every skill: Skill {
    if turns_between(last, skill) < turns_between(last, result) {
      @has(skill) and not @is_complete()
    }
  }

  turns = List.filled_by(Skill.all.size, i => Skill.all[(Int(last) + 1 + i) % Skill.all.size])
  turns.first_where(skill => not @has(skill)) else turns[0]
}

// How many other skills have their turn after `last` and before `next`.
spec fn turns_between(last: Skill, next: Skill) -> Int { (Int(next) - Int(last) + 5) % 6 }
