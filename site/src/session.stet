// The drill as it stands in this browser. The open question is saved too, so that a reload can't
// shake off its labels or its tiebreak.
import random
import storage
import ./dealer
import ./drill { Drill }
import ./entry { Entry }
import ./length { Length }
import ./work { Work }

const room_needed = 1024

// This takes the place of a save that's missing. It's used just once, since he may then have help.
var spare = first_drill()

live saved = storage.slot("drill", @spare, on.outside_change: replace_lost_save())

pub live drill = @saved.value

// The question that was put in place of the waiting one, as the page opened.
var redrawn: Work? = none

pub live is_redrawn = @redrawn == @drill.work and not @drill.is_another_try()

task open {
  if @saved.found is none { return replace_lost_save() }

  // A page that can't save may have lost labels or a verdict on the waiting question.
  if can_save() { return }
  seed = new_seed()
  if @saved.change(it => it.redraw(seed)) { @redrawn = @drill.work }
}

fn replace_lost_save() {
  if @saved.found is none { @saved.set(@spare) }
  @spare = first_drill()
}

// A full browser will still save what takes no more room, so this asks for more than a cut needs.
fn can_save() -> Bool {
  has_room = Storage.set(:local, "drill.room", " ".repeat(room_needed))
  _ = Storage.set(:local, "drill.room", none)
  has_room
}

pub fn submit(answer: List<Length>) {
  seen = @drill
  @saved.change(it => it.submit_from(seen, answer))
}

pub fn try_again(miss: Entry) { @saved.change(it => it.try_again(miss)) }

pub fn advance() {
  seed = new_seed()
  @saved.change(it => it.advance(seed))
}

pub fn take_order() {
  seed = new_seed()
  @saved.change(it => it.take_order(seed))
}

pub fn show_labels() { @saved.change(it => it.show_labels()) }

pub fn start_over() { @saved.set(first_drill()) }

fn first_drill() -> Drill {
  var rng = random.new(new_seed())
  Drill(:single(dealer.deal(:whole_inch, false, edit rng)))
}

fn new_seed() -> Int { Random.below(1 << 30) }
