// Two tabs share one drill, and either may be behind the other.
import json
import test_tabs { css, open_tab }
import ./drill { Drill }
import ./driver { open_new, text_of }
import ./helpers { job, opening }

with test_tabs

test "an answer isn't given to a question that another tab has put in its place" {
  tab = open_new()
  tab.store(:local, "drill", json.encode(Drill(:single(job(:read, "30 1/4")))), is_heard: false)
  driver.answer(tab, "14 13/16")
  expect text_of(tab, "#scrap") == `0"` and tab.value("Length") == ""
  expect tab.texts(css("#end .numeral")).has("30")
}

test "an answer given with labels doesn't count when the save has lost them" {
  tab = open_new()
  tab.click("Show labels")
  tab.store(:local, "drill", each("damaged", json.encode(opening())), is_heard: false)
  expect tab.count(css(".strip")) == 1
  driver.answer(tab, "14 13/16")
  expect tab.count(css(".earned")) == 0
  expect text_of(tab, ".credit") == "The labels were on, so that one doesn't count toward mastery."
}

test "an answer doesn't count when a tab that hasn't been heard from has labels on" {
  tab = open_new()
  var other = opening()
  other.show_labels()
  tab.store(:local, "drill", json.encode(other), is_heard: false)
  driver.answer(tab, "14 13/16")
  expect text_of(tab, ".credit") == "The labels were on, so that one doesn't count toward mastery."
}

test "labels in another tab cost an order its notch, and leave his lines" {
  (tab, other) = (driver.open_order(helpers.order_a()), open_tab("/"))
  driver.set_lines(tab, "14 3/8, 35, 46 7/16")
  other.click("Show labels")
  tab.click("Cut them")
  expect text_of(tab, ".credit") == "The labels were on, so that one doesn't count toward mastery."
  expect text_of(other, ".verdict h3") == "Dead on: all 3 pieces"
}

test "a tab that's behind can't take an order in place of another tab's lesson" {
  tab = open_new()
  driver.cut(tab)
  var other = opening()
  other.submit([helpers.size("15 13/16")])
  tab.store(:local, "drill", json.encode(other), is_heard: false)
  tab.click("Take an order")
  expect driver.ordered(tab) is none and text_of(tab, ".verdict h3") == `1" too long`
}
