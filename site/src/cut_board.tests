// The verdict on an order.
import test_tabs { css, wait }
import ./driver { cut_at, cut_list, open_order, text_of }
import ./helpers { band_order, order_a }

with test_tabs

test "a right order is totaled, and has the sum for each line" {
  tab = open_order(order_a())
  cut_at(tab, "14 3/8, 35, 46 7/16")
  if each(false, true) { tab.reload() }
  expect text_of(tab, "#finding") == "Dead on: all 3 pieces The saw's width: 1 of 3 notches."
  expect text_of(tab, "#totals") == `Good wood 46 3/16" Scrap None Sawdust 3/8" Left 25 7/16"`
  expect tab.texts(css(".job tbody tr")) == [
    `Piece 1 14 3/8" 14 3/8" Dead on 0" the start + 14 3/8" the piece = 14 3/8" line 1`,
    `Piece 2 1' 8 1/2" 1' 8 1/2" Dead on 14 3/8" line 1 + 1/8" the saw + 1' 8 1/2" the piece = 35" line 2`,
    `Piece 3 11 5/16" 11 5/16" Dead on 35" line 2 + 1/8" the saw + 11 5/16" the piece = 46 7/16" line 3`,
  ]
  expect text_of(tab, ".cut-board b") == "1 | 2 | 3" and tab.count(css(".cut-board .scrap")) == 0
  expect text_of(tab, "#scrap") == `0"` and tab.count(css(".offcut")) == 0
  expect cut_list(tab) == [
    `1 Order, piece 1 of 3 14 3/8" 14 3/8" Dead on None`,
    `1 Order, piece 2 of 3 1' 8 1/2" 1' 8 1/2" Dead on None`,
    `1 Order, piece 3 of 3 11 5/16" 11 5/16" Dead on None`,
  ]
}

test "an order that's laid end to end is blamed on the saw, and only its scrap is binned" {
  tab = open_order(order_a())
  cut_at(tab, "14 3/8, 34 7/8, 46 3/16")
  expect text_of(tab, ".verdict h3") == `Piece 2 is 1/8" too short`
  expect text_of(tab, ".diagnosis")
    == "That looks like losing the saw's width. This piece is measured from the far side of the cut "
      + `before it. The saw turns 1/8" of board into dust, on top of the piece.`
  expect text_of(tab, "#totals") == `Good wood 14 3/8" Scrap 31 9/16" Sawdust 3/8" Left 25 11/16"`
  expect tab.texts(css(".job tbody tr"))[2]
    .starts_with(`Piece 3 11 5/16" 11 3/16" 1/8" too short, so it's all scrap 35" line 2`)
  expect text_of(tab, "#scrap") == `2' 7 9/16"`
    and text_of(tab, ".offcut") == `11 3/16" | 1' 8 3/8"`
  expect cut_list(tab)[1..] == [
    `1 Order, piece 2 of 3 1' 8 1/2" 1' 8 3/8" Looks like losing the saw's width 1' 8 3/8"`,
    `1 Order, piece 3 of 3 11 5/16" 11 3/16" 1/8" too short 11 3/16"`,
  ]
}

test "a piece that's right after a long one is good, though its line has moved" {
  tab = open_order(order_a())
  cut_at(tab, "15 3/8, 36, 47 7/16")
  expect text_of(tab, ".verdict h3, .diagnosis strong")
    == `Piece 1 is 1" too long | That looks like counting from the wrong inch.`
  expect text_of(tab, ".job td:nth-child(4)") == `1" too long, so it's trimmed | Dead on | Dead on`
  expect tab.texts(css(".displaced")) == [
    `Your line 1 was at 15 3/8", and from there it's 36".`,
    `Your line 2 was at 36", and from there it's 47 7/16".`,
  ]
  expect text_of(tab, "#scrap") == `1"` and tab.count(css(".cut-board .scrap")) == 1
}

test "an order on an offset tape is worked from the start" {
  (positions, finding, scrap) = each(
    ("14 1/4, 30 15/16", "", `0"`),
    ("12 1/4, 28 15/16", "That looks like ignoring a start past zero.", `10 1/4"`),
    (
      "14 1/4, 30 7/8",
      "That could be miscounting the ticks, or losing the saw's width.",
      `1' 4 9/16"`,
    ),
  )
  tab = open_order(band_order())
  cut_at(tab, positions)
  expect text_of(tab, ".diagnosis strong") == finding and text_of(tab, "#scrap") == scrap
  expect text_of(tab, ".working b")
    == `2" | 12 1/4" | 14 1/4" | 14 1/4" | 1/16" | 16 5/8" | 30 15/16"`
}

test "a later piece is explained in its own inches, and flagged in the tape's" {
  tab = open_order(band_order())
  cut_at(tab, "14 1/4, 31 15/16")
  wait(1s)
  expect text_of(tab, ".verdict h3") == `Piece 2 is 1" too long`
  expect text_of(tab, ".diagnosis").contains("The piece ends between 16 and 17.")
  expect tab.texts(css("#end .numeral")) == ["30", "31"]
  expect text_of(tab, ".flag text") == `Line 2 goes at 30 15/16" | Yours is at 31 15/16" →`
  expect text_of(tab, "#totals") == `Good wood 28 7/8" Scrap 1" Sawdust 1/8" Left 42"`
}

test "a last cut at the very end of the board leaves nothing" {
  tab = open_order(order_a())
  cut_at(tab, "14 3/8, 35, 71 7/8")
  expect text_of(tab, ".diagnosis strong") == "That's none of the usual mistakes."
  expect text_of(tab, "#totals") == `Good wood 46 3/16" Scrap 25 7/16" Sawdust 3/8" Left None`
}
