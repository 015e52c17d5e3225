// What the page asks after a verdict: a tiebreak, lessons and a recheck, or an order.
import test_tabs { css }
import ./drill { waiting_on }
import ./driver { open_new, open_on, text_of }
import ./helpers { job }

with test_tabs

test "a miss with two explanations leads to a tiebreak, two lessons and a recheck" {
  tab = open_on(job(:read, "20 1/4", start: 1))
  driver.answer(tab, "21 1/4")
  expect text_of(tab, ".diagnosis strong")
    == "That could be counting from the wrong inch, or ignoring a start past zero."
  tab.click("Next board")
  expect text_of(tab, ".eyebrow .badge") == "Tiebreak" and not tab.is_visible("Show labels")
  driver.cut(tab, error: driver.asked(tab).start())
  expect text_of(tab, ".diagnosis strong") == "That looks like ignoring a start past zero."
  for _ in 0..2 {
    tab.click("Next board")
    expect text_of(tab, "#start .top").starts_with(`0"`)
    driver.cut(tab)
  }

  tab.click("Next board")
  expect tab.is_visible("Labels off: this one counts") and tab.count(css(".strip")) == 0
  driver.cut(tab)
  expect text_of(tab, ".credit") == "Offset starts: 1 of 3 notches."
}

test "a tiebreak that's answered right leads to no lesson" {
  tab = open_on(job(:read, "20 1/4", start: 1))
  driver.answer(tab, "21 1/4")
  tab.click("Next board")
  driver.cut(tab)
  expect tab.is_visible("No habit showed, so we'll call that miss a one-off.")
  tab.click("Next board")
  expect tab.count(css(".strip")) == 0
}

test "a tiebreak in the middle of lessons goes back to them, even after a reload" {
  recheck = waiting_on(:single(job(:read, "20 1/4", start: 1)), :offset, purpose: :recheck)
  tab = driver.open_drill(recheck)
  driver.answer(tab, "21 1/4")
  tab.click("Next board")
  tab.reload()
  driver.cut(tab)
  expect tab.is_visible("No habit showed this time, so it's back to the lessons.")
  tab.click("Next board")
  expect tab.count(css("#end .for-offset")) == 1
}

test "a tiebreak after an order has two pieces, no labels and no way round" {
  tab = driver.open_order(helpers.band_order())
  driver.cut_at(tab, "14 1/4, 30 7/8")
  expect not tab.is_visible("Take an order")
  tab.click("Next board")
  expect text_of(tab, ".eyebrow .badge") == "Tiebreak" and not tab.is_visible("Show labels")
  order = driver.ordered(tab) else panic("it's an order")
  (error, trouble) =
    each((-1, "miscounting the ticks"), (-order.saw.kerf, "losing the saw's width"))
  driver.cut(tab, error: error)
  expect order.items.size == 2 and text_of(tab, ".diagnosis strong") == "That looks like {trouble}."
}

test "an order laid end to end brings two labeled orders and a bare one, with no way round" {
  set_time_limit(120s)
  tab = driver.open_order(helpers.order_a())
  driver.cut_at(tab, "14 3/8, 34 7/8, 46 3/16")
  for has_labels in [true, true, false] {
    expect not tab.is_visible("Take an order")
    tab.click("Next board")
    expect tab.count(css(".pieces b")) == 2 and (tab.count(css(".for-saw")) == 1) == has_labels
    driver.cut(tab)
  }

  expect text_of(tab, ".credit") == "The saw's width: 1 of 3 notches."
  expect tab.is_visible("Take an order")
}

test "an order can be taken after any verdict that practice would follow" {
  tab = open_new()
  expect not tab.is_visible("Take an order")
  driver.cut(tab, error: each(0, 5 * 16))
  for notches in 1..=2 {
    tab.click("Take an order")
    expect text_of(tab, ".eyebrow") == "Cut {notches + 1}" and driver.ordered(tab) is not none
    driver.cut(tab)
    expect text_of(tab, ".credit") == "The saw's width: {notches} of 3 notches."
  }
}
