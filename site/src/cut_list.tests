import test_tabs { css }
import ./driver { open_on }
import ./helpers { job }

test "cuts are listed newest first, with what went wrong" with test_tabs {
  set_time_limit(120s)
  tab = open_on(job(:read, "41 1/4", is_in_feet: true))
  driver.answer(tab, "35 1/4")
  tab.click("Next board")
  driver.cut(tab)
  tab.click("Cut list")
  [second, first] = tab.texts(css("tbody tr")) else panic("two rows")
  expect first == `1 Read 3' 5 1/4" 2' 11 1/4" Looks like mixing feet with inches 2' 11 1/4"`
  expect second.starts_with("2 Read, with labels") and second.ends_with("Dead on None")
}
