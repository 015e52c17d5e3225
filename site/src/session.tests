import test_tabs { css, open_tab }
import ./driver { asked, text_of }

with test_tabs

test "a question whose labels couldn't be saved doesn't come back bare" {
  tab = open_tab("/")
  driver.cut(tab)
  tab.click("Next board")
  tab.set_storage_full(true)
  tab.click("Show labels")
  labeled = asked(tab)
  tab.reload()
  expect asked(tab).piece != labeled.piece
  driver.cut(tab)
  expect text_of(tab, ".credit") == "Counting ticks: 1 of 3 notches."
  tab.click("Next board")
  tab.click("Show labels")
  expect tab.count(css("#end .label")) > 0
}

test "with no save, the opening question is for the right inch, and varies" {
  set_time_limit(120s)
  var pieces = Set<Int>()
  for visit in 0..20 {
    tab = open_tab("/", browser: "visit {visit}")
    pieces.add(asked(tab).piece)
    driver.cut(tab)
    expect text_of(tab, ".credit") == "The right inch: 1 of 3 notches."
    tab.close()
  }

  expect pieces.size >= 10
}

test "with storage working, a reload changes nothing" {
  tab = open_tab("/")
  if each(false, true) {
    driver.cut(tab)
    tab.click("Next board")
  }

  (has_labels, is_answered) = (each(false, true), each(false, true))
  notches = tab.count(css(".earned"))
  if has_labels { tab.click("Show labels") }
  if is_answered { driver.cut(tab) }
  before = (asked(tab), text_of(tab, ".job > header, .job > footer, .panels"))
  tab.reload()
  expect (asked(tab), text_of(tab, ".job > header, .job > footer, .panels")) == before
  if not is_answered { driver.cut(tab) }
  expect tab.count(css(".earned")) == notches + (if has_labels { 0 } else { 1 })
  expect tab.stored_keys(:local) == ["drill"]
}
