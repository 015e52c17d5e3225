// How far along each skill is.
import json { Json }
import ./slips { Skill }

pub const notches_needed = 3

pub type Notches = Int where 0 <= it <= notches_needed

pub type Mastery { earned: Map<Skill, Notches> = Map() }

pub Mastery is Json

pub fn Mastery.new() -> Mastery { Mastery {} }

pub fn Mastery.notches(self, skill: Skill) -> Notches { @earned.get(skill) else 0 }

pub fn Mastery.has(self, skill: Skill) -> Bool { @notches(skill) == notches_needed }

pub fn Mastery.count(self) -> Int { Skill.all.count(skill => @has(skill)) }

pub fn Mastery.is_complete(self) -> Bool { Skill.all.all(skill => @has(skill)) }

pub fn Mastery.add_notch(edit self, skill: Skill) {
  @earned[skill] = min(@notches(skill) + 1, notches_needed)
}

pub fn Mastery.clear(edit self, skill: Skill) { @earned[skill] = 0 }

// The skills take turns. Those that are mastered sit out, until they all are.
pub fn Mastery.skill_after(self, last: Skill) -> Skill {
  turns = List.filled_by(Skill.all.size, i => Skill.all[(Int(last) + 1 + i) % Skill.all.size])
  turns.first_where(skill => not @has(skill)) else turns[0]
}
