import test_tabs { css, wait }
import ./driver { middle_of, open_on, pencil_position, stroke, text_of, ticks_past }
import ./helpers { job, size }

with test_tabs

test "keys mark a cut, which is measured from the board's start" {
  tab = open_on(job(:mark, "7 1/8", start: 3))
  tab.press("enter")
  expect tab.is_disabled("Cut it")
  for key in ["left", "pageup", "up", "up", "down", "right", "right", "right", "left"] {
    tab.press(key)
  }

  expect pencil_position(tab) == "2 ticks past 10"
  wait(1s)
  expect tab.texts(css("#end .numeral")).has("10")
  tab.press("enter")
  expect text_of(tab, ".verdict h3") == `Dead on: 7 1/8"`
}

test "the pencil stops at the board's far end" {
  tab = open_on(job(:mark, "20 3/8", start: 3))
  for _ in 0..13 { tab.press("pageup") }
  tab.press("right")
  expect pencil_position(tab) == "0 ticks past 75"
  tab.press("enter")
  expect text_of(tab, ".verdict h3") == `4' 3 5/8" too long`
  expect text_of(tab, ".diagnosis strong") == "That's none of the usual mistakes."
  expect text_of(tab, ".cost").starts_with(`You cut 72",`)
  expect text_of(tab, "#scrap") == `4' 3 5/8"`
}

test "other keys, right clicks and the Start close-up leave a mark where it is" {
  set_time_limit(120s)
  tab = open_on(job(:mark, "20 3/8"))
  driver.move_pencil(tab, size("20 3/8"))
  wait(1s)
  for key in ["ctrl+right", "alt+up", "1"] {
    tab.press_in("Pencil", key)
    expect pencil_position(tab) == "6 ticks past 20"
  }

  for picture in ["#overview", "#end"] {
    tab.point_at(css(picture), 100.0, 50.0)
    tab.right_click(css(picture))
    expect pencil_position(tab) == "6 ticks past 20"
  }

  tab.click(css("#start"))
  expect pencil_position(tab) == "6 ticks past 20"
  tab.click("Cut it")
  expect text_of(tab, "#finding") == `Dead on: 20 3/8" The right inch: 1 of 3 notches.`
}

test "marking the heading's own number on an offset tape is caught" {
  tab = open_on(job(:mark, "4 1/16", start: 3))
  for button in [
    "Forward an inch", "Forward an inch", "Back an inch", "Forward a tick", "Forward a tick",
    "Back a tick", "Cut it",
  ] {
    tab.click(button)
  }

  expect text_of(tab, ".verdict h3") == `3" too short`
  expect text_of(tab, ".diagnosis strong") == "That looks like ignoring a start past zero."
}

test "the pencil is dragged along the board, and then set on a tick" {
  set_time_limit(120s)
  tab = open_on(job(:mark, "20 5/16", start: each(0, 2)))
  eighteen = driver.x_in(tab, "#overview", css("#overview text", text: "18"))
  stroke(tab, "#overview", [(45.0, 30.0), (eighteen + 30.0, 30.0)])
  wait(1s)
  driver.press_tick(tab, 20, 4.7)
  tab.point_at(css("#end"), 20.0, 100.0)
  expect ticks_past(tab, 20, middle_of(tab, css("#end .pencil-line"))) == 5.0
  expected = if driver.asked(tab).start_inch == 0 { `Dead on: 20 5/16"` } else { `2" too short` }
  tab.click("Cut it")
  expect text_of(tab, ".verdict h3") == expected
}

test "a touch is undone when it's interrupted, or as soon as a second finger lands" {
  set_time_limit(120s)
  tab = open_on(job(:mark, "20 5/16"))
  tab.click("Forward an inch")
  tab.finger_down(css("#overview"), 300.0, 30.0)
  expect pencil_position(tab) != "0 ticks past 1"
  if each(false, true) {
    tab.finger_down(css("#overview"), 600.0, 30.0, finger: 2)
  } else {
    tab.cancel_touch()
  }

  expect pencil_position(tab) == "0 ticks past 1"
}
