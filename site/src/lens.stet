// Where each part of the tape is drawn. Positions on the tape are in sixteenths from its hook.
import ./drill { Drill }
import ./length { inch }
import ./question { Question, stock }
import ./slips { Skill }

// A stretch of the tape that fills a picture `width` pixels wide.
pub data Lens { center: F64, span: F64, width: F64 }

pub fn Lens.tick_width(self) -> F64 { @width / @span }

pub fn Lens.x(self, position: Int) -> F64 { @exact_x(F64(position)) }

pub fn Lens.exact_x(self, position: F64) -> F64 { (position - @left()) * @tick_width() }

pub fn Lens.left(self) -> F64 { @center - @span / 2.0 }

pub fn Lens.right(self) -> F64 { @center + @span / 2.0 }

pub fn Lens.shows_inch_of(self, position: Int) -> Bool {
  from = position / inch * inch
  @left() < F64(from) and F64(from + inch) < @right()
}

// Eases toward another lens, and lands on it once it's within a fraction of a tick.
pub fn Lens.toward(self, goal: Lens, milliseconds: F64) -> Lens {
  if (goal.center - @center).abs() + (goal.span - @span).abs() < 0.05 or goal.width != @width {
    return goal
  }

  share = 1.0 - (-milliseconds / 95.0).exp()
  Lens {
    center: @center + (goal.center - @center) * share,
    span: @span + (goal.span - @span) * share,
    width: goal.width,
  }
}

pub fn Lens.position_at(self, x: F64) -> F64 { @left() + x / @tick_width() }

// The tick of the tape that's nearest to a pixel.
pub fn Lens.tick_at(self, x: F64) -> Int {
  @position_at(x).round().to_int_clamped(0, length.longest)
}

pub fn Lens.ticks(self) -> List<Int> { from_to(@tick_at(0.0), @tick_at(@width)) }

// The whole inches that are in view, and the next one on each side.
pub fn Lens.inches(self) -> List<Int> { from_to(@tick_at(0.0) / inch, @tick_at(@width) / inch + 1) }

fn from_to(first: Int, last: Int) -> List<Int> { List.filled_by(last - first + 1, i => first + i) }

// The widths of the bench and of its two close-ups, in pixels.
pub data Panes { whole: F64, start: F64, end: F64 }

pub fn Panes.new(window_width: Int) -> Panes {
  margins = if window_width <= 600 { 0 } else { 32 }
  whole = F64((window_width - margins).clamp(360, 1040))
  Panes { whole, start: whole * 0.22, end: whole * 0.76 }
}

// A board that's to be read has been cut already. Any other is still a whole one.
pub fn board_end(question: Question) -> Int {
  if question.task == :read { question.end() } else { question.start() + stock }
}

// Shows the whole board, with a margin on the left and room for the tape's case on the right.
pub fn Panes.overview(self, question: Question) -> Lens {
  (margin, room) = (@whole * 0.04, 44.0 + @whole * 0.07)
  tick_width = (@whole - margin - room) / F64(board_end(question))
  Lens { center: (@whole / 2.0 - margin) / tick_width, span: @whole / tick_width, width: @whole }
}

pub fn Panes.on_start(self, question: Question) -> Lens {
  span = @on_end(question.end()).span * @start / @end
  Lens { center: F64(question.start()) + span / 8.0, span, width: @start }
}

// The large close-up of a bare tape.
pub fn Panes.on_end(self, position: Int) -> Lens { @zoomed(position, none) }

// The large close-up, zoomed to suit any labels that the drill is showing.
pub fn Panes.zoomed_for(self, drill: Drill, position: Int) -> Lens {
  claim if drill.answer_would_count() { identical(result, @on_end(position)) }
  claim if drill.answer is none and drill.has_labels {
    identical(result, @zoomed(position, drill.skill))
  }

  @zoomed(position, drill.labels())
}

// Centers the inch that `position` is in, so that the numbers on both sides of it show. A cut
// that's labeled may run on into the next inch, so that one looks a little further along.
fn Panes.zoomed(self, position: Int, trouble: Skill?) -> Lens {
  (fewest, most) = ticks_in_view(trouble)
  roominess = (@whole - 360.0) / 680.0
  center = F64(position / inch * inch + (if trouble == :saw { 10 } else { 8 }))
  Lens { center, span: fewest + (most - fewest) * roominess, width: @end }
}

// How many ticks the large close-up has on a phone, and on a wide screen.
table ticks_in_view(trouble: Skill?) -> (F64, F64) {
  none                                 => (32.0, 72.0)
  some(:counting) or some(:sixteenths) => (19.0, 22.0)
  some(:saw)                           => (24.0, 30.0)
  some(:whole_inch)                    => (24.0, 42.0)
  some(:offset)                        => (28.0, 56.0)
  some(:feet)                          => (40.0, 124.0)
}
