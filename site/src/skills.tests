import test_tabs { css, open_tab }
import ./driver { text_of }

with test_tabs

test "eighteen right cuts clear a hand for the saw, until he misses again" {
  set_time_limit(120s)
  tab = open_tab("/")
  for cuts in 0..18 {
    expect tab.count(css(".earned")) == cuts and not tab.is_visible("Cleared for the saw")
    expect text_of(tab, "#mastered") == "{max(cuts - 12, 0)} of 6"
    driver.cut(tab)
    tab.click("Next board")
  }

  expect tab.is_visible("Cleared for the saw") and tab.count(css(".mastered")) == 6
  driver.cut(tab, error: 16)
  expect text_of(tab, "#mastered") == "5 of 6" and not tab.is_visible("Cleared for the saw")
}

test "a notch goes on the skill that was asked, and a labeled answer gets none" {
  tab = open_tab("/")
  tab.click("Show labels")
  driver.cut(tab)
  tab.click("Next board")
  driver.cut(tab)
  expect tab.count(css(".earned")) == 1
  expect text_of(tab, "li:has(.earned)") == "Counting ticks"
}

test "starting over asks first" {
  tab = open_tab("/")
  driver.cut(tab)
  tab.click("Start over")
  tab.click("Cancel")
  expect tab.count(css(".earned")) == 1
  tab.click("Start over")
  tab.click("Clear it all")
  expect tab.count(css(".earned")) == 0 and text_of(tab, ".eyebrow") == "Cut 1"
  expect tab.value("Length") == ""
}
