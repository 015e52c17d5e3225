import test_tabs { css, wait }
import ./driver { is_legible, middle_of, open_on, open_order, text_of, ticks_past }
import ./helpers { job, order_a }
import ./slips { Skill }

with test_tabs

test "the board is drawn from its start to its end, on any screen" {
  set_time_limit(120s)
  tab = open_on(job(:read, "14 5/16", start: 3))
  tab.resize(each(1280, 700, 360), 800)
  board = tab.bounding_box(css("#end .board"))
  expect ticks_past(tab, 17, board.x + board.width) == 5.0
  three = middle_of(tab, css("#start .numeral", text: "3"))
  expect (tab.bounding_box(css("#start .board")).x - three).abs() < 0.5

  // The overview has the same board, going by its own numbers.
  six = middle_of(tab, css("#overview text", text: "6"))
  tick_width = (middle_of(tab, css("#overview text", text: "12")) - six) / 96.0
  whole = tab.bounding_box(css("#overview .board"))
  expect ((six - whole.x) / tick_width).round() == 48.0
  expect (whole.width / tick_width).round() == 229.0
}

test "an inch has sixteen evenly spaced ticks" {
  set_time_limit(120s)
  tab = open_on(job(:read, "14 5/16"))
  ticks =
    tab.bounding_boxes(css("#end .tick")).map(box => ticks_past(tab, 14, box.x + box.width / 2.0))
  expect ticks.filter(tick => 0.0 <= tick < 16.0) == List.filled_by(16, i => F64(i))
}

test "a tape in feet starts its numbers again at each foot" {
  tab = open_on(job(:read, "3' 1/2", is_in_feet: true))
  expect tab.texts(css("#end .numeral")) == ["11", "3F", "1", "2"]
  expect tab.texts(css("#end .feet")) == ["2F", "3F", "3F"]
}

test "the line for a saw is at the end of the piece" {
  set_time_limit(120s)
  tab = open_on(job(:add_saw(:chop), "20 7/16", start: 1))
  expect tab.is_visible(`Measure to the line, and add 1/8" for the saw.`)
  expect ticks_past(tab, 21, middle_of(tab, css("#end .pencil-line"))) == 7.0
}

test "a miss is flagged at both lengths, and its scrap is hatched" {
  set_time_limit(120s)
  tab = open_on(job(:read, "14 5/16", start: 3))
  driver.answer(tab, "14 5/8")
  wait(1s)
  expect text_of(tab, ".flag text") == `Right: 14 5/16" from the 3 | Yours: 14 5/8" from the 3`
  expect ticks_past(tab, 17, middle_of(tab, css(".flag.right path"))) == 5.0
  expect ticks_past(tab, 17, middle_of(tab, css(".flag.wrong path"))) == 10.0
  expect ticks_past(tab, 17, middle_of(tab, css("#end .scrap"))) == 7.5
}

test "a short piece is hatched from its start to its end" {
  set_time_limit(120s)
  tab = open_on(job(:read, "14 5/16", start: 3))
  driver.answer(tab, "14 1/4")
  wait(1s)
  scrap = tab.bounding_box(css("#end .scrap"))
  expect ticks_past(tab, 17, scrap.x + scrap.width) == 4.0
  expect (scrap.x - tab.bounding_box(css("#end .board")).x).abs() < 0.5
}

test "the longest flag is drawn on a small phone" {
  set_time_limit(120s)
  tab = open_on(job(:read, "41 13/16", start: 10, is_in_feet: true))
  tab.resize(360, 640)
  driver.answer(tab, "50' 10 13/16")
  expect tab.texts(css(".flag.wrong text")) == [`Yours: 50' 10 13/16" from the 10 →`]
}

test "an order is flagged at its first wrong line, and each piece's scrap is hatched" {
  set_time_limit(120s)
  tab = open_order(order_a())
  driver.cut_at(tab, "14 3/8, 34 7/8, 46 3/16")
  wait(1s)
  expect text_of(tab, ".flag text") == `Line 2 goes at 35" | Yours is at 34 7/8"`
  expect ticks_past(tab, 35, middle_of(tab, css(".flag.right path"))) == 0.0
  expect ticks_past(tab, 35, middle_of(tab, css(".flag.wrong path"))) == -2.0
  [first, second, third] = tab.bounding_boxes(css("#end .scrap")) else panic("three pieces")
  expect first.width == 0.0 and ticks_past(tab, 35, second.x + second.width) == -2.0
  expect ticks_past(tab, 35, third.x) == 0.0
}

test "a phone slices no print under the labels for counting ticks" {
  set_time_limit(240s)
  (piece, print) = each(
    ("36 7/16", "36 | 37"),
    ("2' 5 7/16", "5 | 6 | 2F"),
    ("2' 11 7/16", "11 | 2F | 3F"),
    ("3' 7/16", "3F | 1 | 3F"),
  )
  tab = open_on(job(:read, piece, is_in_feet: piece.has('\'')), skill: :counting)
  tab.click("Show labels")
  for width in [390, 360, 320] {
    tab.resize(width, 800)
    wait(1s)
    expect is_legible(tab, "#start") and is_legible(tab, "#end")
    expect text_of(tab, "#end :is(.numeral, .feet)") == print
  }
}

test "on a tape in feet and inches, every zoom shows the inch and the foot that he's in" {
  set_time_limit(240s)
  inches = each(0, 1, 10, 11)
  tab = open_on(job(:read, "2' {inches} 7/16", is_in_feet: true), skill: Skill.all[each(0..6)])
  for has_labels in [false, true] {
    if has_labels { tab.click("Show labels") }
    for width in [1280, 600, 390, 320] {
      tab.resize(width, 800)
      wait(1s)
      print = tab.texts(css("#end :is(.numeral, .feet)"))
      expect print.has("2F") and (inches == 0 or print.has("{inches}"))
    }
  }
}
