// Two fingers on the page.
import test_tabs { BrowserTab, css, wait }
import ./driver { move_pencil, open_on, open_order, text_of }
import ./helpers { job, order_a, size }

with test_tabs

// Spreads two fingers on the close-up, and returns whether that zoomed the page.
fn pinch(tab: BrowserTab) -> Bool {
  closeup = css("#end")
  width = tab.bounding_box(closeup).width
  tab.finger_down(closeup, 60.0, 150.0)
  tab.finger_down(closeup, 220.0, 150.0, finger: 2)
  tab.finger_move(closeup, 20.0, 150.0)
  tab.finger_move(closeup, 280.0, 150.0, finger: 2)
  has_zoomed = tab.bounding_box(closeup).width > 1.2 * width
  tab.finger_up()
  tab.finger_up(finger: 2)
  has_zoomed
}

test "a pinch on the close-up zooms the page, and leaves a mark where it was" {
  set_time_limit(120s)
  tab = open_on(job(:mark, "20 3/8"))
  tab.resize(390, 844)
  move_pencil(tab, size("20 3/8"))
  wait(1s)
  expect pinch(tab)
  tab.click("Cut it")
  expect text_of(tab, ".verdict h3") == `Dead on: 20 3/8"`
}

test "a pinch on an order with no lines zooms the page, and sets none" {
  set_time_limit(120s)
  tab = open_order(order_a())
  tab.resize(390, 844)
  expect pinch(tab)
  expect tab.count(css("#overview .line")) == 0
}
