// The pencil that marks a cut, and how pointers and keys move it.
import ./length { inch }
import ./order { Place }
import ./question { Question, stock }

// A press on a knob may slip this many pixels along the board, and not be a drag.
const most_slip = 3.0

// Where a pointer is, across the screen and along the board.
pub data Spot { pixels: F64, ticks: F64 }

type Grip {
  pointer: Int,
  line_before: Place?,
  // How many ticks the line is past the pointer, since a knob may be held off its center.
  lead: F64 = 0.0,
  // Where a knob was pressed, until it's dragged.
  resting_at: Spot? = none,
}

// There's a line for each piece, which is set once he has moved the pencil for that piece.
pub type Pencil {
  pub readonly lines: List<Place?>,
  pub readonly current: Int = 0,
  grip: Grip? = none,
}
  claim 0 <= @current < @lines.size
  // Picking a line, taking hold of it and letting it go never move one.
  claim every method except [nudge, drag, put_back] { @lines == old @lines }

pub fn Pencil.new(pieces: Int) -> Pencil {
  require pieces > 0

  Pencil { lines: List.filled(pieces, none) }
}

// Until its line is set, the pencil waits at the one before, or at the start of the board.
pub fn Pencil.place(self) -> Place {
  @lines[..@current + 1].filter_map(line => line).last() else 0
}

pub fn Pencil.position(self, question: Question) -> Int { question.start() + @place() }

pub fn Pencil.is_held(self) -> Bool { @grip is not none }

pub fn Pencil.holder(self) -> Int? { @grip?.pointer }

// The pencil is let go, so that a drag of one line doesn't carry on with another.
pub fn Pencil.turn_to(edit self, piece: Int) {
  require 0 <= piece < @lines.size

  @current = piece
  @grip = none
}

pub fn Pencil.nudge(edit self, ticks: Int) { @lines[@current] = (@place() + ticks).clamp(0, stock) }

// Another pointer is ignored while the first has the pencil.
pub fn Pencil.pick_up(edit self, pointer: Int) {
  if @grip is none { @grip = Grip { pointer, line_before: @lines[@current] } }
}

pub fn Pencil.pick_up_by_knob(edit self, piece: Int, pointer: Int, at: Spot) {
  require 0 <= piece < @lines.size

  if @is_held() { return }
  @turn_to(piece)
  lead = F64(@place()) - at.ticks
  @grip = Grip { pointer, line_before: @lines[piece], lead, resting_at: at }
}

// Returns false if this pointer isn't holding the pencil.
pub fn Pencil.drag(edit self, pointer: Int, to: Spot) -> Bool {
  claim every at in 0..@lines.size { at == @current or @lines[at] == (old @lines)[at] }

  edit grip = @grip else return false
  if grip.pointer != pointer { return false }
  if grip.resting_at is some(at) and (to.pixels - at.pixels).abs().round() <= most_slip {
    return true
  }

  grip.resting_at = none
  @lines[@current] = (to.ticks + grip.lead).round().to_int_clamped(0, stock)
  true
}

pub fn Pencil.put_down(edit self, pointer: Int) {
  if @grip?.pointer == pointer { @grip = none }
}

// A touch that turns into a scroll or a pinch leaves the pencil where it was.
pub fn Pencil.put_back(edit self, pointer: Int) {
  if @grip is some(grip) and grip.pointer == pointer { @lines[@current] = grip.line_before }
  @put_down(pointer)
}

pub table ticks_for_key(key: Str) -> Int? {
  "ArrowLeft"  => -1
  "ArrowRight" => 1
  "ArrowDown"  => -inch
  "ArrowUp"    => inch
  "PageDown"   => -6 * inch
  "PageUp"     => 6 * inch
  else         => none
}
