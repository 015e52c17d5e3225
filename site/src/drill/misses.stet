// Trying a miss again, and the queue of misses whose tiebreaks or lessons are still to come.
part of drill

pub fn Drill.is_another_try(self) -> Bool { @attempt > 1 }

// He has missed this question before, or another whose tiebreak or lessons are still to come.
pub fn Drill.has_earlier_miss(self) -> Bool { @is_another_try() or not @misses.is_empty() }

pub fn Drill.can_try_again(self) -> Bool {
  claim result == (@answer is some(answer) and answer != @work.right_answer())

  @cut() is some(cut) and not cut.is_right()
}

// Puts back the question of a miss that a tab was showing, unless the drill has gone on since then.
pub fn Drill.try_again(edit self, miss: Entry) {
  claim if old @can_try_again() and old @entry() == miss {
    @work == miss.work
      and @attempt == miss.attempt + 1
      and identical(self, Drill { ..old self, attempt: @attempt, answer: none, misses: @misses })
  } else {
    identical(self, old self)
  }

  claim if old @tests_its_skill() { @tests_its_skill() }

  if not @can_try_again() or @entry() != miss { return }
  @misses = @open_misses()
  @answer = none
  @attempt += 1
}

// All the misses that call for a tiebreak or lessons, with the present one. One that he has made
// twice is there once.
fn Drill.open_misses(self) -> List<Entry> {
  claim if @entry() is some(entry) and not entry.suspects().is_empty() { result.last() == entry }
  claim every miss in @misses {
    any kept in result { kept.deciding() == miss.deciding() }
  }

  claim if @tests_its_skill() {
    every miss in result { miss.work.tests(@skill) }
  }

  entry = @entry() else return @misses
  if entry.suspects().is_empty() { return @misses }
  @misses.filter(miss => miss.deciding() != entry.deciding()) + [entry]
}

fn Drill.misses_besides(self, cut: Cut) -> List<Entry> {
  @open_misses().filter(miss => miss.deciding() != cut)
}

// The answer that the next question follows from. That's the latest miss with two explanations, or
// else the latest with one, or else the present answer.
fn Drill.cause(self) -> Entry? {
  // For a hand who hasn't tried again, it's always the present answer.
  claim if @misses.is_empty() { result == @entry() }

  claim (result is none) == (@answer is none)
  claim if result is some(cause) and @entry() is some(entry) {
    cause.is_tie() == (entry.is_tie() or @owes_tiebreak())
  }

  claim if result is some(cause) and @entry() is some(entry) {
    if entry.is_tie() or (entry.suspects().size == 1 and not @owes_tiebreak()) { cause == entry }
  }

  claim if result is some(cause) and @entry() is some(entry) {
    cause == entry or (@misses.has(cause) and not cause.suspects().is_empty())
  }

  claim if result is some(cause) and cause.suspects().is_empty() {
    every miss in @misses { miss.suspects().is_empty() }
  }

  claim if @entry() is some(entry)
      and entry.suspects().is_empty()
      and not @owes_tiebreak()
      and @misses.last() is some(miss)
      and miss.suspects().size == 1 {
    result == miss
  }

  claim if result is some(cause) and not cause.is_tie() {
    every miss in @open_misses() { not miss.is_tie() }
  }

  claim if result is some(cause) and @tests_its_skill() { cause.work.tests(@skill) }

  entry = try @entry()
  if entry.is_tie() { return entry }
  if @misses.last_where(miss => miss.is_tie()) is some(tie) { return tie }
  if not entry.suspects().is_empty() { return entry }
  @misses.last_where(miss => not miss.suspects().is_empty()) else entry
}

// An earlier try had two explanations, and they haven't been separated yet.
pub spec fn Drill.owes_tiebreak(self) -> Bool {
  any miss in @misses { miss.is_tie() }
}

spec fn Drill.is_waiting(self, cut: Cut) -> Bool {
  any miss in @open_misses() { miss.deciding() == cut }
}
