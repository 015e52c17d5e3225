import test_tabs { css }
import ./driver { open_on }
import ./helpers { job }

test "cuts are listed newest first, with what went wrong" with test_tabs {
  set_time_limit(120s)
  tab = open_on(job(:read, "41 1/4", is_in_feet: true))
  driver.answer(tab, "35 1/4")
  tab.click("Next board")
  driver.cut(tab)
  tab.click("Cut list")
  [second, first] = tab.texts(css("tbody tr")) else panic("two rows")
  expect first == `1 Read 3' 5 1/4" 2' 11 1/4" Looks like mixing feet with inches 2' 11 1/4"`
  expect second.starts_with("2 Read, with labels") and second.ends_with("Dead on None")
}

test "a full list of orders keeps each one's pieces together, newest order first" with test_tabs {
  set_time_limit(120s)
  var drill = helpers.opening()
  for turn in 0..120 {
    drill.submit(drill.work.right_answer())
    if turn < 119 { drill.take_order(turn) }
  }

  tab = driver.open_drill(drill)
  tab.click("Cut list")
  pieces = drill.work.size()
  rows = tab.texts(css(".panel tbody tr"))
  for at in 0..pieces {
    expect rows[at].starts_with("120 Order, piece {at + 1} of {pieces}")
  }

  expect rows[pieces].starts_with("119 Order, piece 1 of")
}
