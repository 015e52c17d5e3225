// Taking hold of a line by its knob.
import test_tabs { BrowserTab, css, wait }
import ./driver {
  middle_of, move_pencil, open_on, open_order, pencil_place, set_lines, stroke, text_of, x_in,
}
import ./helpers { job, order_a, size }

with test_tabs

fn knob_x(tab: BrowserTab, piece: Int) -> F64 {
  x_in(tab, "#overview", css(".knob text", text: "{piece}"))
}

test "an unsteady press or a double click on a knob picks its line, and spoils no order" {
  set_time_limit(120s)
  (width, height, is_touch) = each((390, 844, true), (1280, 800, false))
  tab = open_order(order_a(), notches: 2)
  tab.resize(width, height)
  set_lines(tab, "14 3/8, 35, 46 7/16")
  (first, second) = (knob_x(tab, 1) + 4.0, knob_x(tab, 2) + 4.0)
  stroke(tab, "#overview", [(first, 22.0), (first, 23.0)], is_touch: is_touch)
  stroke(tab, "#overview", [(second, 22.0), (second + 3.0, 22.0)], is_touch: is_touch)
  if is_touch {
    for _ in 0..2 { stroke(tab, "#overview", [(first, 22.0)], is_touch: true) }
  } else {
    tab.point_at(css("#overview"), first, 22.0)
    tab.double_click(css("#overview"))
  }

  expect text_of(tab, "[aria-selected=true] small").starts_with("Piece 1")
  expect pencil_place(tab) == size("14 3/8")
  tab.click("Cut them")
  expect text_of(tab, "#finding") == "Dead on: all 3 pieces The saw's width: mastered."
}

test "a mark's knob stays for a click and goes as far as it's dragged, and the tape still takes it" {
  set_time_limit(120s)
  tab = open_on(job(:mark, "20 3/8"))
  move_pencil(tab, size("20 3/8"))
  knob = css(".handle circle")
  from = x_in(tab, "#overview", knob)
  stroke(tab, "#overview", [(from + 4.0, 22.0)])
  expect pencil_place(tab) == size("20 3/8")

  // A tick of the overview is about three quarters of a pixel here.
  stroke(tab, "#overview", [(from + 4.0, 22.0), (from + 44.0, 22.0)])
  expect (x_in(tab, "#overview", knob) - from - 40.0).abs() < 0.39
  wait(1s)
  driver.press_tick(tab, 23, 8.0)
  expect pencil_place(tab) == size("23 1/2")
}

type Layout = no_line | one_line | some_lines

// Returns the tab, and the middle of each knob.
fn laid_out(layout: Layout, width: Int) -> (BrowserTab, List<F64>) {
  tab = if layout == :some_lines {
    open_order(driver.four_pieces())
  } else {
    open_on(job(:mark, "20 3/8", start: 3))
  }

  tab.resize(width, 800)
  if layout == :one_line { move_pencil(tab, size("20 3/8")) }
  if layout == :some_lines { set_lines(tab, "24 15/16, 36 15/16, 52 13/16") }
  left = tab.bounding_box(css("#overview")).x
  knobs = tab.bounding_boxes(css("#overview :is(.handle, .knob) circle"))
  (tab, knobs.map(box => box.x + box.width / 2.0 - left))
}

// Where each of an order's lines is drawn, or how far along a single mark is.
fn lines(tab: BrowserTab) -> List<F64> {
  if tab.count(css(".pieces")) == 0 { return [F64(pencil_place(tab))] }
  tab.bounding_boxes(css("#overview .line")).map(box => box.x)
}

test "no press on any part of any knob moves a line, whichever way it slips by three pixels" {
  set_time_limit(240s)
  (width, is_touch) = each((390, true), (1280, false))
  (tab, knobs) = laid_out(Layout.all[each(0..3)], width)
  before = lines(tab)
  for knob in knobs {
    // The first press picks the knob, which then grows to 14 pixels all round.
    for (right, down, slip_right, slip_down) in [
      (9.0, 0.0, 3.0, 0.0),
      (-13.5, 0.0, -3.0, 0.0),
      (13.5, 0.0, 0.0, 0.0),
      (0.0, -13.5, 2.0, -2.0),
      (-9.0, 9.0, 0.0, 3.0),
    ] {
      (x, y) = (knob + right, 22.0 + down)
      stroke(tab, "#overview", [(x, y), (x + slip_right, y + slip_down)], is_touch: is_touch)
      expect lines(tab) == before
    }
  }
}

test "a drag from any part of a knob moves just its line, by as far as it ends up along the board" {
  set_time_limit(240s)
  (width, is_touch) = each((390, true), (1280, false))
  (tab, _) = laid_out(:some_lines, width)
  twelve = middle_of(tab, css("#overview > text", text: "12"))
  half_a_tick = (middle_of(tab, css("#overview > text", text: "24")) - twelve) / 384.0
  for piece in 1..=3 {
    for (right, path) in [(8.0, [4.0, 4.0]), (-12.0, [30.0, -2.0]), (5.0, [-30.0, 0.0])] {
      before = lines(tab)
      x = knob_x(tab, piece) + right
      stroke(
        tab,
        "#overview",
        [(x, 22.0), (x + path[0], 22.0), (x + path[1], 23.0)],
        is_touch: is_touch,
      )
      for at, line in lines(tab) {
        moved = line - before[at]
        expect if at + 1 == piece { (moved - path[1]).abs() <= half_a_tick } else { moved == 0.0 }
      }
    }
  }
}
