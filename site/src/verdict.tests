// The verdict on a single question. cut_board.tests has the one on an order.
import test_tabs { css, wait }
import ./driver { middle_of, open_new, open_on, text_of, ticks_past }
import ./helpers { job }

with test_tabs

test "a long cut is explained, worked and trimmed" {
  tab = open_on(job(:read, "20 3/16", start: 2))
  driver.answer(tab, "20 3/8")
  expect text_of(tab, ".verdict h3") == `3/16" too long`
  expect text_of(tab, ".diagnosis")
    == "That looks like mixing sixteenths with eighths. Each tick is a sixteenth, so 3 ticks is 3/16 and not 3/8."
  expect text_of(tab, ".cost") == `You cut 20 3/8", so 3/16" is trimmed off as scrap.`
  expect text_of(tab, ".working b") == `22" | 3/16" | 2" | 20 3/16"`
  expect text_of(tab, ".working .sign") == "+ | \u{2212} | ="
}

test "forgetting the saw scraps the whole piece" {
  tab = open_on(job(:add_saw(:chop), "20 15/16"))
  driver.answer(tab, "20 15/16")
  expect text_of(tab, ".verdict h3") == `1/8" too short`
  expect text_of(tab, ".diagnosis strong") == "That looks like losing the saw's width."
  expect text_of(tab, ".cost")
    == `You cut 20 15/16". A short piece can't be stretched, so it's all scrap.`
  expect text_of(tab, ".working b") == `20" | 15/16" | 1/8" | 21 1/16"`
}

test "a reading that drops its feet is explained, and its flag points out of the close-up" {
  set_time_limit(120s)
  tab = open_on(job(:read, "3' 5 1/4", is_in_feet: true))
  driver.answer(tab, "5 1/4")
  wait(1s)
  expect text_of(tab, ".verdict h3") == "3' too short"
  expect text_of(tab, ".diagnosis")
    == `That looks like mixing feet with inches. The feet count too: 3' 5" is 41".`
  expect text_of(tab, ".flag.wrong text") == `← Yours: 5 1/4"`
  flag = tab.bounding_box(css(".flag.wrong rect"))
  expect (flag.x - tab.bounding_box(css("#end")).x).round() == 4.0
  expect text_of(tab, "#tally") == `5 1/4" wasted, worth $0.39 at $0.90 a foot`
}

test "inches given as feet take the whole board, unless they're longer than any tape" {
  tab = open_new()
  driver.answer(tab, "101'")
  expect text_of(tab, "#advice") == "That's longer than any tape in the yard."
  expect tab.count(css(".verdict")) == 0 and text_of(tab, "#scrap") == `0"`
  driver.answer(tab, "14 13/16'")
  expect text_of(tab, ".verdict h3") == `13' 6 15/16" too long`
  expect text_of(tab, ".diagnosis")
    .starts_with("That looks like mixing feet with inches. That number is inches.")
  expect text_of(tab, ".cost")
    == `You called for 177 3/4", which takes the whole board, so 4' 9 3/16" is scrap.`
  expect text_of(tab, "#tally") == `4' 9 3/16" wasted, worth $4.29 at $0.90 a foot`
}

test "on a saw question the guide is on the line, and the right answer's flag is past the cut" {
  set_time_limit(120s)
  tab = open_on(job(:add_saw(:chop), "20 15/16"))
  tab.resize(390, 844)
  driver.answer(tab, "20 15/16")
  wait(1s)
  expect tab.texts(css("#end .numeral")) == ["20", "21"]
  expect ticks_past(tab, 20, middle_of(tab, css("#end .pencil-line"))) == 15.0
  expect ticks_past(tab, 20, middle_of(tab, css("#end .guide"))) == 15.0
  expect text_of(tab, ".pointed text") == "15 | 16"
  expect text_of(tab, ".flag.right text") == `Right: 21 1/16"`
  expect ticks_past(tab, 20, middle_of(tab, css(".flag.right path"))) == 17.0
}

test "Enter answers and goes on, but holding it doesn't skip the verdict" {
  tab = open_new()
  tab.type("Length", "15 13/16")
  tab.key_down("enter")
  tab.key_repeat("enter")
  tab.key_up("enter")
  expect tab.is_focused("Next board")
  tab.press("enter")
  expect tab.is_focused("Length") and tab.value("Length") == ""
}

test "a double click neither skips a verdict nor turns on the labels" {
  set_time_limit(120s)
  tab = open_new()
  tab.resize(each(1280, 390), 800)
  tab.type("Length", "14 13/16")
  tab.double_click("Cut it")
  tab.double_click("Next board")
  expect text_of(tab, ".eyebrow") == "Cut 2" and tab.count(css(".earned")) == 1
}

test "the longest verdict fits a small phone" {
  set_time_limit(120s)
  tab = open_on(job(:add_saw(:beam), "40 11/16", start: 10), skill: :saw)
  tab.resize(320, 640)
  driver.answer(tab, "40 11/16")
  tab.click("Cut list")
  expect not tab.overflows_horizontally(css("html, .job"))
}
