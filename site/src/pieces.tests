// Setting an order's lines.
import test_tabs { BrowserTab, css, wait }
import ./driver {
  four_pieces, is_legible, open_order, pencil_position, set_lines, stroke, text_of, x_in,
}
import ./helpers { order_a }

with test_tabs

// Where each line is, going by the pencil as he picks each piece.
fn lines_shown(tab: BrowserTab) -> Text {
  var positions = List<Text>()
  for at in 0..tab.count(css("[role=tab]")) {
    tab.press_in(css(".bench"), "{at + 1}")
    positions.push(pencil_position(tab))
  }

  positions.join(", ")
}

fn is_setting(tab: BrowserTab, number: Int) -> Bool {
  text_of(tab, "[aria-selected=true] small").starts_with("Piece {number}")
    and text_of(tab, "#overview .handle, #end .caption") == "{number} | Line {number}"
}

test "an order names its saw and lists its pieces" {
  tab = open_order(order_a())
  expect text_of(tab, "#heading") == `Cut 3 pieces with the chop saw, which takes 1/8".`
  expect text_of(tab, ".pieces b") == `14 3/8" | 1' 8 1/2" | 11 5/16"` and is_setting(tab, 1)
}

test "lines that can't be cut get advice, which costs nothing and leaves them be" {
  (positions, advice) = each(
    ("14 3/8, 35", "Piece 3 has no line yet."),
    ("14 3/8, 14 1/2, 46 7/16", "Piece 2 would have no length."),
    ("14 3/8, 35, 71 15/16", "The last cut would run off the end of the board."),
  )
  tab = open_order(order_a(), notches: 1)
  set_lines(tab, positions)
  lines = lines_shown(tab)
  tab.click("Cut them")
  expect text_of(tab, "#advice").starts_with(advice) and tab.count(css(".verdict")) == 0
  expect tab.count(css(".earned")) == 6 and text_of(tab, "#scrap") == `0"`
  expect lines_shown(tab) == lines
  set_lines(tab, "14 3/8, 35, 46 7/16")
  expect text_of(tab, "#advice") == ""
  tab.click("Cut them")
  expect tab.count(css(".earned")) == 7
}

test "advice on a piece with no length stays until its line is moved" {
  tab = open_order(order_a())
  for key in ["right", "left"] { tab.press(key) }
  set_lines(tab, "0, 35, 46 7/16")
  tab.press("4")
  expect is_setting(tab, 3)
  tab.click("Cut them")
  advice = "Piece 1 would have no length. Move its line along the board."
  expect text_of(tab, "#advice") == advice
  tab.click(css("[role=tab]:nth-child(1)"))
  expect is_setting(tab, 1) and text_of(tab, "#advice") == advice
  tab.click("Forward a tick")
  expect text_of(tab, "#advice") == ""
  set_lines(tab, "14 3/8")
  tab.click("Cut them")
  expect text_of(tab, "#finding") == "Dead on: all 3 pieces The saw's width: 1 of 3 notches."
  expect text_of(tab, ".bin") == "It's empty. Measure twice, cut once."
}

// The lines of `four_pieces`, as inches and ticks on the tape.
const four_lines = [(24, 15), (36, 15), (52, 13), (68, 15)]

test "four pieces are filled by keys alone, going back to move the first line" {
  set_time_limit(120s)
  tab = open_order(four_pieces())
  tab.resize(each(1280, 390), 800)
  var at_tick = 160
  for at, (whole, ticks) in four_lines {
    expect is_setting(tab, at + 1)
    goal = whole * 16 + ticks + (if at == 0 { 1 } else { 0 })
    for _ in 0..(goal - at_tick) / 16 { tab.press("up") }
    for _ in 0..(goal - at_tick) % 16 { tab.press("right") }
    at_tick = goal
    if at < 3 { tab.press("enter") }
  }

  for key in ["1", "left"] { tab.press(key) }
  expect is_setting(tab, 1)
  tab.press("4")

  // Enter on the last line only goes to the button, however long it's held.
  tab.key_down("enter")
  tab.key_repeat("enter")
  tab.key_up("enter")
  expect tab.is_focused("Cut them") and tab.count(css(".verdict")) == 0
  tab.press("enter")
  expect text_of(tab, ".credit") == "The saw's width: 1 of 3 notches."
}

// Goes by the numbers on the tape, first along the whole board and then in the close-up.
fn point_line(tab: BrowserTab, whole: Int, ticks: Int) {
  twelve = x_in(tab, "#overview", css("#overview > text", text: "12"))
  inch_width = (x_in(tab, "#overview", css("#overview > text", text: "24")) - twelve) / 12.0
  stroke(tab, "#overview", [(twelve + (F64(whole) - 11.5) * inch_width, 50.0)])
  wait(1s)
  driver.press_tick(tab, whole, F64(ticks))
  wait(1s)
}

test "four pieces are filled by pointer alone, going back to move the first line" {
  set_time_limit(240s)
  tab = open_order(four_pieces())
  tab.resize(each(1280, 390), 800)
  for at, (whole, ticks) in four_lines {
    tab.click(css("[role=tab]:nth-child({at + 1})"))
    expect is_setting(tab, at + 1)
    point_line(tab, whole, if at == 0 { 3 } else { ticks })
  }

  // Its knob picks the first line without moving it.
  stroke(tab, "#overview", [(x_in(tab, "#overview", css(".knob text", text: "1")) + 8.0, 22.0)])
  wait(1s)
  expect is_setting(tab, 1)
  expect pencil_position(tab) == "3 ticks past 24"
  point_line(tab, 24, 15)
  tab.click("Cut them")
  expect text_of(tab, ".credit") == "The saw's width: 1 of 3 notches."
}

test "a touch that turns into a scroll doesn't set a line" {
  set_time_limit(120s)
  tab = open_order(order_a())
  tab.finger_down(css("#overview"), 300.0, 50.0)
  expect tab.count(css("#overview .line")) == 1
  tab.cancel_touch()
  expect tab.count(css("#overview .line")) == 0
}

const pictures: List<Text> = ["#overview", "#start", "#end"]

test "no text is sliced or overlaps while four lines are set, even on top of each other" {
  set_time_limit(240s)
  tab = open_order(four_pieces())
  set_lines(tab, "24 15/16, 25 1/16, 36 1/2, 81 13/16")
  if each(false, true) { tab.click("Show labels") }
  for width in [1280, 390] {
    tab.resize(width, 800)
    for piece in 1..=4 {
      tab.press("{piece}")
      wait(1s)
      expect pictures.all(picture => is_legible(tab, picture))
      expect is_legible(tab, ".pieces", words: "small, b")
      expect not tab.overflows_horizontally(css("html, .job, [role=tab]"))
    }
  }
}

test "no text is sliced or overlaps in the verdict on four pieces, whatever the trouble" {
  set_time_limit(240s)
  var drill = helpers.on_order(four_pieces())
  drill.submit(
    helpers.cut_at(
      four_pieces(),
      each(
        "24 15/16, 36 15/16, 52 13/16, 68 15/16",  // Dead on.
        "24 15/16, 36 3/4, 52 7/16, 68 3/8",       // The saw.
        "25 15/16, 36 15/16, 52 13/16, 68 15/16",  // The inch.
        "24 15/16, 37, 52 13/16, 68 15/16",        // A tick.
        "24 15/16, 37 3/4, 52 13/16, 68 15/16",    // Sixteenths.
        "14 15/16, 36 15/16, 52 13/16, 68 15/16",  // The start.
        "22 15/16, 36 15/16, 52 13/16, 68 15/16",  // Feet.
        "10 1/16, 10 5/16, 10 9/16, 81 13/16",     // Slivers.
      ),
    )
  )
  tab = driver.open_drill(drill)
  for width in [1280, 390] {
    tab.resize(width, 800)
    wait(1s)
    words = "h3, .diagnosis, button, .cut-board b, dt, dd, .sign, .term, .displaced"
    expect pictures.all(picture => is_legible(tab, picture))
    expect is_legible(tab, ".job > footer", words: words)
    expect not tab.overflows_horizontally(
      css("html, .job, .job td, .piece-table, .piece-table > *")
    )
  }
}
