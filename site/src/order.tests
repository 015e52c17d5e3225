import ./helpers { band_order, cut_at, lines_at, order_a }
import ./length { in_inches }

// The pieces, and then the good wood, the scrap, the sawdust and what's left.
fn outcome(order: Order, positions: Str) -> Text {
  lengths = cut_at(order, positions)
  totals = order.totals(lengths)
  figures = [totals.good, totals.scrap, totals.sawdust, totals.left].map(size => in_inches(size))
  "{lengths.map(size => in_inches(size)).join(" ")} | {figures.join(" ")}"
}

test "lines that allow for the saw waste nothing" {
  expect outcome(order_a(), "14 3/8, 35, 46 7/16")
    == `14 3/8" 20 1/2" 11 5/16" | 46 3/16" 0" 3/8" 25 7/16"`
  expect outcome(band_order(), "14 1/4, 30 15/16") == `12 1/4" 16 5/8" | 28 7/8" 0" 1/8" 43"`
}

test "laid end to end, all but the first piece come out short" {
  expect outcome(order_a(), "14 3/8, 34 7/8, 46 3/16")
    == `14 3/8" 20 3/8" 11 3/16" | 14 3/8" 31 9/16" 3/8" 25 11/16"`
  expect outcome(band_order(), "14 1/4, 30 7/8")
    == `12 1/4" 16 9/16" | 12 1/4" 16 9/16" 1/8" 43 1/16"`
}

test "each piece is judged by its own length, wherever it lies" {
  expect outcome(order_a(), "15 3/8, 36, 47 7/16")
    == `15 3/8" 20 1/2" 11 5/16" | 46 3/16" 1" 3/8" 24 7/16"`
  expect outcome(order_a(), "15 3/8, 35, 46 7/16")
    == `15 3/8" 19 1/2" 11 5/16" | 25 11/16" 20 1/2" 3/8" 25 7/16"`
  expect outcome(band_order(), "12 1/4, 28 15/16") == `10 1/4" 16 5/8" | 16 5/8" 10 1/4" 1/8" 45"`
}

test "the last cut may end at the end of the board" {
  expect outcome(order_a(), "14 3/8, 35, 71 7/8")
    == `14 3/8" 20 1/2" 36 3/4" | 46 3/16" 25 7/16" 3/8" 0"`
  expect outcome(band_order(), "14 1/4, 73 15/16").ends_with(` 0"`)
}

test "lines that can't be cut say why" {
  order = order_a()
  expect order.cut(lines_at(order, "14 3/8, 35")) fails Snag.unset(2)
  expect order.cut(lines_at(order, "0, 35, 46 7/16")) fails Snag.no_length(0)
  expect order.cut(lines_at(order, "14 3/8, 14 1/2, 46 7/16")) fails Snag.no_length(1)
  expect order.cut(lines_at(order, "14 3/8, 46 7/16, 35")) fails Snag.no_length(2)
  expect order.cut(lines_at(order, "14 3/8, 35, 71 15/16")) fails Snag.off_the_board
}

// This walks along the board a sixteenth at a time.
test "cutting matches a slow saw" (saw: Saw, wanted: [u8; 4], places: [Place; 4]) {
  count = each(2, 3, 4)
  order = Order { saw, items: wanted[..count].map(extra => Item { piece: 16 + Int(extra) }) }
  lines = places[..count].sorted()
  var pieces = List.filled(count + 1, 0), sawdust = 0
  for tick in 0..stock {
    if lines.any(line => line <= tick < line + saw.kerf) {
      sawdust += 1
    } else {
      pieces[lines.count(line => line <= tick)] += 1
    }
  }

  can_cut = not pieces[..count].has(0) and sawdust == count * saw.kerf
  lengths = order.cut(lines.map(line => some(line))) catch _ {
    expect not can_cut
    return
  }

  totals = order.totals(lengths)
  expect can_cut and lengths.map(size => Int(size)) == pieces[..count]
  expect (totals.sawdust, totals.left) == (sawdust, pieces[count])
  expect totals.good + totals.scrap + totals.sawdust + totals.left == 72 * 16
}
