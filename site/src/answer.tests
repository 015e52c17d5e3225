// Typing a length.
import test_tabs { css }
import ./drill { waiting_on }
import ./driver { open_new, text_of }
import ./helpers { job }

with test_tabs

test "a right reading earns a notch, however it's written" {
  tab = open_new()
  expect tab.is_visible("How long is this board?")
  driver.answer(tab, each("14 13/16", `1' 2-13/16"`, "14.8125"))
  expect text_of(tab, "#finding") == `Dead on: 14 13/16" The right inch: 1 of 3 notches.`
}

test "what isn't a length gets advice, and isn't counted as a miss" {
  tab = open_new()
  for (text, advice) in [
    ("", "Type a length"),
    ("14 3", "doesn't look"),
    ("a foot and a quarter", "of a foot or of an inch"),
    ("14.8", "between two ticks"),
    ("0", "longer than nothing"),
  ] {
    driver.answer(tab, text)
    expect tab.has_text(css("#advice"), advice) and tab.count(css(".verdict")) == 0
  }

  tab.type("Length", "14")
  expect tab.has_text(css("#advice"), "Write it your way")
}

test "fourteen half is asked about, and costs no notch and no wood" {
  drill = waiting_on(:single(job(:read, "14 1/2")), :whole_inch, notches: [1, 0, 0, 0, 0, 0])
  tab = driver.open_drill(drill)
  for text in ["fourteen half", "14 half", "14 quarter", "five quarter", "3 ft 5 half"] {
    driver.answer(tab, text)
    expect tab.count(css(".verdict")) == 0
    expect tab.has_text(css("#advice"), "or the top of the fraction?")
    expect tab.count(css(".earned")) == 1 and text_of(tab, "#scrap") == `0"`
  }

  driver.answer(tab, each("fourteen and a half", `14" half`, "29 halves"))
  expect text_of(tab, "#finding") == `Dead on: 14 1/2" The right inch: 2 of 3 notches.`
}
