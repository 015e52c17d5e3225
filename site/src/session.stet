// The drill as it stands in this browser. The open question is saved too, so that a reload can't
// shake off its labels or its tiebreak.
import random
import storage
import ./dealer
import ./drill { Drill }
import ./length { Length }

live saved = storage.slot("drill", Drill())

pub live drill = @saved.value

pub fn submit(answer: Length) {
  seen = @drill
  @saved.change(it => it.submit_from(seen, answer))
}

pub fn advance() {
  seed = Random.below(1 << 30)
  @saved.change(it => it.advance(seed))
}

pub fn show_labels() { @saved.change(it => it.show_labels()) }

pub fn start_over() {
  var rng = random.new(Random.below(1 << 30))
  @saved.set(Drill(question: dealer.deal(:whole_inch, false, edit rng)))
}
