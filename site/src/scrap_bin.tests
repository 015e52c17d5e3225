import test_tabs { css }
import ./driver { open_on, text_of }
import ./helpers { job }

with test_tabs

test "the bin adds up short pieces and trimmings, and keeps them after a reload" {
  tab = open_on(job(:read, "36 1/16"))
  expect text_of(tab, ".bin") == "It's empty. Measure twice, cut once."
  for error in [-1, 0, 35] {
    driver.cut(tab, error: error)
    tab.click("Next board")
  }

  tab.reload()
  expect text_of(tab, "#scrap") == `3' 2 3/16"`
  expect text_of(tab, "#tally") == `3' 2 3/16" wasted, worth $2.86 at $0.90 a foot`
  expect text_of(tab, ".offcut") == `2 3/16" | 3'`
  expect (tab.attribute(css(".offcut:last-child i"), "style") else "").contains("37.5%")
}

test "only the latest six offcuts are drawn, but all are tallied" {
  tab = open_on(job(:read, "20 1/4"))
  for inches in 1..=7 {
    driver.cut(tab, error: inches * 16)
    tab.click("Next board")
  }

  expect text_of(tab, ".offcut") == `7" | 6" | 5" | 4" | 3" | 2"`
  expect text_of(tab, "#scrap") == `2' 4"`
}
