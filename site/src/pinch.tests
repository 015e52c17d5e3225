// Two fingers on the page.
import test_tabs { BrowserTab, css, wait }
import ./driver { move_pencil, open_on, open_order, text_of }
import ./helpers { job, order_a, size }

with test_tabs

// Spreads two fingers on the close-up, and returns whether that zoomed the page.
fn pinch(tab: BrowserTab) -> Bool {
  closeup = css("#end")
  width = tab.bounding_box(closeup).width
  tab.finger_down(closeup, 60.0, 150.0)
  tab.finger_down(closeup, 220.0, 150.0, finger: 2)
  tab.finger_move(closeup, 20.0, 150.0)
  tab.finger_move(closeup, 280.0, 150.0, finger: 2)
  has_zoomed = tab.bounding_box(closeup).width > 1.2 * width
  tab.finger_up()
  tab.finger_up(finger: 2)
  has_zoomed
}

test "a pinch on the close-up zooms the page, and leaves a mark where it was" {
  set_time_limit(120s)
  tab = open_on(job(:mark, "20 3/8"))
  tab.resize(390, 844)
  move_pencil(tab, size("20 3/8"))
  wait(1s)
  expect pinch(tab)
  tab.click("Cut it")
  expect text_of(tab, ".verdict h3") == `Dead on: 20 3/8"`
}

test "a pinch on an order with no lines zooms the page, and sets none" {
  set_time_limit(120s)
  tab = open_order(order_a())
  tab.resize(390, 844)
  expect pinch(tab)
  expect tab.count(css("#overview .line")) == 0
}

type Gesture = still | spread | late | changing_fingers

// The first finger lands on the close-up, the overview, a knob or the question's words, and the
// second on or off the bench. Knob 1 is 76 pixels along.
const landings: List<((Text, F64, F64), (Text, F64, F64))> = [
  (("#end", 60.0, 150.0), ("#end", 220.0, 150.0)),
  (("#overview", 250.0, 55.0), ("#start", 40.0, 150.0)),
  (("#overview", 76.0, 22.0), ("#overview", 250.0, 55.0)),
  (("#end", 60.0, 150.0), ("#heading", 200.0, 10.0)),
  (("#heading", 60.0, 10.0), ("#end", 220.0, 150.0)),
]

test "wherever two fingers land and whatever they do, every line ends where it began" {
  set_time_limit(240s)
  tab = open_order(order_a())
  tab.resize(390, 844)
  tab.set_reduced_motion(true)
  driver.set_lines(tab, "14 3/8, 35")
  before = tab.bounding_boxes(css("#overview .line")).map(box => box.x)
  gesture = Gesture.all[each(0..4)]
  for ((first, x, y), (second, other_x, other_y)) in landings {
    tab.finger_down(css(first), x, y)

    // By now the browser has left this touch to the page, and won't zoom.
    if gesture == :late { tab.finger_move(css(first), x - 40.0, y) }
    tab.finger_down(css(second), other_x, other_y, finger: 2)
    if gesture == :changing_fingers {
      tab.finger_up()
      tab.finger_down(css(first), x, y)
    }

    if gesture != :still {
      tab.finger_move(css(second), other_x + 40.0, other_y, finger: 2)
    }

    tab.finger_up(finger: 2)
    tab.finger_up()
    expect tab.bounding_boxes(css("#overview .line")).map(box => box.x) == before
  }

  // One finger still sets a line afterward.
  tab.click(css("[role=tab]:nth-child(3)"))
  tab.finger_down(css("#overview"), 250.0, 55.0)
  tab.finger_up()
  expect tab.count(css("#overview .line")) == 3
}
