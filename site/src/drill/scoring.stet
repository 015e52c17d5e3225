// What an answer earns or costs, and who is cleared for the saw.
part of drill

// Whether he has made the mark in eighths, or filled an order, which he must do to be cleared. It's
// unknown until his first answer, and in an older save, so that a hand who was cleared in one stays
// cleared until he misses.
pub type Requirement = unknown | owed | passed

pub const most_entries_kept = 100

pub fn Drill.submit(edit self, answer: [Length]) {
  spec is_taken = old @answer is none and (old @work).allows(answer)
  spec is_right = answer == (old @work).right_answer()
  spec before = old @mastery

  // A right answer that counts earns its notch.
  claim if is_taken and is_right and old @answer_would_count() {
    @mastery.notches(@skill) == min(before.notches(@skill) + 1, 3)
  }

  // A miss never earns a notch, a right answer never loses one, and only the skill asked can gain.
  claim every skill: Skill {
    if is_right {
      skill == @skill or @mastery.notches(skill) == before.notches(skill)
    } else {
      @mastery.notches(skill) <= before.notches(skill)
    }
  }

  // A miss on a bare tape clears the skill that was asked, and the one to blame if there's just
  // one. All the others keep their notches.
  claim if is_taken and not is_right and old @answer_would_count() {
    cut = @work.deciding(answer)
    every skill: Skill {
      if skill == @skill or skill.alone_explains(cut.question, cut.answer) {
        @mastery.notches(skill) == 0
      } else {
        @mastery.notches(skill) == before.notches(skill)
      }
    }
  }

  // A try is answered just once.
  claim if is_taken {
    @answer is some(given) and given == answer
  } else {
    identical(self, old self)
  }

  // Marking a length in eighths once is enough.
  claim if old @eighths == :passed
      or (is_taken and @entry() is some(entry) and entry.passes_eighths()) {
    @eighths == :passed
  }

  // So is filling one order.
  claim if old @orders == :passed
      or (is_taken and is_right and @work is :order(_) and old @answer_would_count()) {
    @orders == :passed
  }

  claim @has_labels == old @has_labels
  claim @purpose == old @purpose and @interrupts_lessons == old @interrupts_lessons

  if @answer is not none or not @work.allows(answer) { return }
  was_cleared = @is_cleared()
  @answer = answer
  entry = @entry() else panic("it has been answered")
  @scrap += @work.waste(answer)

  // An older save may have the mark in its cut list.
  has_marked = entry.passes_eighths() or @entries.any(earlier => earlier.passes_eighths())
  @eighths = standing(@eighths, has_marked, was_cleared)
  @orders = standing(@orders, entry.passes_order(), was_cleared)

  if entry.counts() { score(edit @mastery, @skill, entry.deciding()) }
  @entries.push(entry)
  if @entries.size > most_entries_kept { _ = @entries.remove(0) }
}

// Takes an answer from a tab that was showing `seen`. The saved drill may have changed since then,
// and gone on to another question or try, or lost the labels that he was looking at.
pub fn Drill.submit_from(edit self, seen: Drill, answer: [Length]) {
  claim if not seen.answer_would_count() { identical(@mastery, old @mastery) }
  claim if not seen.answer_would_count() and @orders == :passed { old @orders == :passed }
  claim if seen.work != old @work or seen.attempt != old @attempt { identical(self, old self) }

  // A tab that's up to date just submits its answer.
  claim if identical(seen, old self) and submitted(seen, answer) returns expected {
    identical(self, expected)
  }

  if seen.work != @work or seen.attempt != @attempt or seen.answer is not none { return }
  if seen.has_labels { @show_labels() }
  if @has_labels or not seen.has_labels { @submit(answer) }
}

// A claim can't call a method that edits.
fn submitted(drill: Drill, answer: [Length]) -> Drill {
  var next = drill
  next.submit(answer)
  next
}

table standing(before: Requirement, is_met: Bool, was_cleared: Bool) -> Requirement {
  :passed  | _    | _    => :passed
  _        | true | _    => :passed
  :unknown | _    | true => :unknown
  _        | _    | _    => :owed
}

fn score(edit mastery: Mastery, asked: Skill, cut: Cut) {
  if cut.is_right() { return mastery.add_notch(asked) }
  mastery.clear(asked)
  if cut.suspects() is [culprit] { mastery.clear(culprit) }
}

pub fn Drill.is_cleared(self) -> Bool {
  claim result == (@mastery.total() == 18 and @eighths != :owed and @orders != :owed)

  @mastery.is_complete() and @eighths != :owed and @orders != :owed
}

// He has every notch, and only has to mark a length in eighths, or fill an order, or both.
pub fn Drill.is_held_back(self) -> Bool { @mastery.is_complete() and not @is_cleared() }
