// An order for several pieces from one board, and what the saw makes of the lines that are set.
import json { Json }
import ./length { Length, inch }
import ./question { Piece, Question, Saw, Start, stock }

pub data Item { piece: Piece, is_in_feet: Bool = false }

// With their cuts, the pieces fit one board.
pub data Order { saw: Saw, items: List<Item>, start_inch: Start = 0 }
  where 2 <= items.size <= 4 and items.sum(item => Int(item.piece)) + items.size * saw.kerf <= stock

pub Order is Json

// One piece, as the single mark that explains a miss on it. A later one is taken from the hook,
// since the tape's start makes no difference to its length.
pub fn Order.question(self, at: Int) -> Question {
  require 0 <= at < @items.size

  Question {
    task: if at == 0 { :mark } else { :mark_next(@saw) },
    piece: @items[at].piece,
    start_inch: if at == 0 { @start_inch } else { 0 },
    is_in_feet: @items[at].is_in_feet,
  }
}

// How far a line is from the start of the board. A position is counted from the tape's hook
// instead.
pub type Place = Int where 0 <= it <= stock

// Why some lines can't be cut. Pieces are counted from 0.
pub type Snag = unset(Int) | no_length(Int) | off_the_board

// The length of each piece that these lines give.
pub fn Order.cut(self, lines: [Place?]) -> List<Length> fails Snag {
  require lines.size == @items.size

  // A piece runs from the board's start, or the far side of the cut before it, to its own line.
  claim if succeeds {
    @allows(result) and every at in 0..lines.size { lines[at] == @far_side(lines, at) + result[at] }
  }

  claim succeeds
    == ((every at in 0..lines.size { lines[at] is some(line) and line > @far_side(lines, at) })
      and @far_side(lines, lines.size) <= stock)

  if lines.find_where(line => line is none) is some(at) { fail Snag.unset(at) }
  var lengths = List<Length>(), from = 0
  for at, line in lines {
    place = line else panic("every line is set")
    if place <= from { fail Snag.no_length(at) }
    lengths.push(place - from)
    from = place + @saw.kerf
  }

  if from > stock { fail Snag.off_the_board }
  lengths
}

// Where the cut before this piece ends.
spec fn Order.far_side(self, lines: [Place?], at: Int) -> Int {
  if at > 0 and lines.get(at - 1) is some(some(line)) { line + @saw.kerf } else { 0 }
}

// Pieces of these lengths can be cut from the board, one for each that was ordered.
pub fn Order.allows(self, lengths: [Length]) -> Bool {
  lengths.size == @items.size
    and lengths.all(size => size > 0)
    and @used_before(lengths, lengths.size) <= stock
}

// How much of the board the pieces before this one use up, with their cuts, if they have these
// lengths.
pub fn Order.used_before(self, lengths: [Length], at: Int) -> Int {
  require 0 <= at <= lengths.size

  lengths[..at].sum(size => Int(size)) + at * @saw.kerf
}

// Where a piece's line is on the tape, when the pieces have these lengths.
pub fn Order.line(self, lengths: [Length], at: Int) -> Int {
  require 0 <= at < lengths.size

  @start_inch * inch + @used_before(lengths, at) + lengths[at]
}

// What became of a board.
pub data Totals { good: Int, scrap: Int, sawdust: Int, left: Int }

pub fn Order.totals(self, lengths: [Length]) -> Totals {
  require @allows(lengths)

  // All of the board is accounted for.
  claim result.good + result.scrap + result.sawdust + result.left == 72 * 16
  claim result.good >= 0 and result.scrap >= 0 and result.left >= 0
  claim result.sawdust == lengths.size * @saw.kerf

  // A short piece is all scrap, and a long one loses its trimming.
  claim result.good == range_list(0, lengths.size)
    .sum(at => if lengths[at] < @items[at].piece { 0 } else { Int(@items[at].piece) })
  claim result.scrap == range_list(0, lengths.size)
    .sum(at => lengths[at] - (if lengths[at] < @items[at].piece { 0 } else { @items[at].piece }))
  claim (result.scrap == 0) == every at in 0..lengths.size { lengths[at] == @items[at].piece }

  var good = 0, scrap = 0
  for at, item in @items {
    if lengths[at] < item.piece {
      scrap += lengths[at]
    } else {
      good += item.piece
      scrap += lengths[at] - item.piece
    }
  }

  Totals {
    good,
    scrap,
    sawdust: @items.size * @saw.kerf,
    left: stock - @used_before(lengths, lengths.size),
  }
}
