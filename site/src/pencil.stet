// The pencil that marks a cut, and how pointers and keys move it.
import ./length { inch }
import ./question { stock }

// How far the pencil is from the start of the board.
pub type Place = Int where 0 <= it <= stock

type Grip { pointer: Int, picked_up_at: Place }

pub type Pencil { pub readonly place: Place = 0, grip: Grip? = none }

pub fn Pencil.new() -> Pencil { Pencil {} }

pub fn Pencil.is_held(self) -> Bool { @grip is not none }

pub fn Pencil.nudge(edit self, ticks: Int) { @place = (@place + ticks).clamp(0, stock) }

// A second finger is ignored while the first has the pencil.
pub fn Pencil.pick_up(edit self, pointer: Int) {
  if @grip is none { @grip = Grip { pointer, picked_up_at: @place } }
}

// Returns false if this pointer isn't holding the pencil.
pub fn Pencil.drag(edit self, pointer: Int, to: Int) -> Bool {
  if @grip?.pointer != pointer { return false }
  @place = to.clamp(0, stock)
  true
}

pub fn Pencil.put_down(edit self, pointer: Int) {
  if @grip?.pointer == pointer { @grip = none }
}

// A touch that turns into a scroll leaves the pencil where it was.
pub fn Pencil.put_back(edit self, pointer: Int) {
  if @grip is some(grip) and grip.pointer == pointer { @place = grip.picked_up_at }
  @put_down(pointer)
}

pub table ticks_for_key(key: Str) -> Int? {
  "ArrowLeft"  => -1
  "ArrowRight" => 1
  "ArrowDown"  => -inch
  "ArrowUp"    => inch
  "PageDown"   => -6 * inch
  "PageUp"     => 6 * inch
  else         => none
}
