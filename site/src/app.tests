import json
import test_tabs { css }
import ./drill { waiting_on }
import ./driver { open_new, open_on, text_of }
import ./helpers { job, opening }

with test_tabs

test "a right reading earns a notch, however it's written" {
  tab = open_new()
  expect tab.is_visible("How long is this board?")
  driver.answer(tab, each("14 13/16", `1' 2-13/16"`, "14.8125"))
  expect text_of(tab, "#finding") == `Dead on: 14 13/16" The right inch: 1 of 3 notches.`
}

test "a long cut is explained, worked and trimmed" {
  tab = open_on(job(:read, "20 3/16", start: 2))
  driver.answer(tab, "20 3/8")
  expect text_of(tab, ".verdict h3") == `3/16" too long`
  expect text_of(tab, ".diagnosis")
    == "That looks like mixing sixteenths with eighths. Each tick is a sixteenth, so 3 ticks is 3/16 and not 3/8."
  expect text_of(tab, ".cost") == `You cut 20 3/8", so 3/16" is trimmed off as scrap.`
  expect text_of(tab, ".working b") == `22" | 3/16" | 2" | 20 3/16"`
  expect text_of(tab, ".working .sign") == "+ | \u{2212} | ="
}

test "forgetting the saw scraps the whole piece" {
  tab = open_on(job(:add_saw(:chop), "20 15/16"))
  driver.answer(tab, "20 15/16")
  expect text_of(tab, ".verdict h3") == `1/8" too short`
  expect text_of(tab, ".diagnosis strong") == "That looks like losing the saw's width."
  expect text_of(tab, ".cost")
    == `You cut 20 15/16". A short piece can't be stretched, so it's all scrap.`
  expect text_of(tab, ".working b") == `20" | 15/16" | 1/8" | 21 1/16"`
}

test "what isn't a length gets advice, and isn't counted as a miss" {
  tab = open_new()
  for (text, advice) in [
    ("", "Type a length"),
    ("14 3", "doesn't look"),
    ("a foot and a quarter", "of a foot or of an inch"),
    ("14.8", "between two ticks"),
    ("0", "longer than nothing"),
  ] {
    driver.answer(tab, text)
    expect tab.has_text(css("#advice"), advice) and tab.count(css(".verdict")) == 0
  }

  tab.type("Length", "14")
  expect tab.has_text(css("#advice"), "Write it your way")
}

test "fourteen half is asked about, and costs no notch and no wood" {
  drill = waiting_on(:single(job(:read, "14 1/2")), :whole_inch, notches: [1, 0, 0, 0, 0, 0])
  tab = driver.open_drill(drill)
  for text in ["fourteen half", "14 half", "14 quarter", "five quarter", "3 ft 5 half"] {
    driver.answer(tab, text)
    expect tab.count(css(".verdict")) == 0
    expect tab.has_text(css("#advice"), "or the top of the fraction?")
    expect tab.count(css(".earned")) == 1 and text_of(tab, "#scrap") == `0"`
  }

  driver.answer(tab, each("fourteen and a half", `14" half`, "29 halves"))
  expect text_of(tab, "#finding") == `Dead on: 14 1/2" The right inch: 2 of 3 notches.`
}

test "Enter answers and goes on, but holding it doesn't skip the verdict" {
  tab = open_new()
  tab.type("Length", "15 13/16")
  tab.key_down("enter")
  tab.key_repeat("enter")
  tab.key_up("enter")
  expect tab.is_focused("Next board")
  tab.press("enter")
  expect tab.is_focused("Length") and tab.value("Length") == ""
}

test "a reload doesn't give a second try" {
  tab = open_new()
  driver.answer(tab, "15 13/16")
  tab.reload()
  expect text_of(tab, ".verdict h3") == `1" too long`
}

test "a miss with two explanations leads to a tiebreak, two lessons and a recheck" {
  tab = open_on(job(:read, "20 1/4", start: 1))
  driver.answer(tab, "21 1/4")
  expect text_of(tab, ".diagnosis strong")
    == "That could be counting from the wrong inch, or ignoring a start past zero."
  tab.click("Next board")
  expect text_of(tab, ".eyebrow .badge") == "Tiebreak" and not tab.is_visible("Show labels")
  driver.cut(tab, error: driver.asked(tab).start())
  expect text_of(tab, ".diagnosis strong") == "That looks like ignoring a start past zero."
  for _ in 0..2 {
    tab.click("Next board")
    expect text_of(tab, "#start .top").starts_with(`0"`)
    driver.cut(tab)
  }

  tab.click("Next board")
  expect tab.is_visible("Labels off: this one counts") and tab.count(css(".strip")) == 0
  driver.cut(tab)
  expect text_of(tab, ".credit") == "Offset starts: 1 of 3 notches."
}

test "a tiebreak that's answered right leads to no lesson" {
  tab = open_on(job(:read, "20 1/4", start: 1))
  driver.answer(tab, "21 1/4")
  tab.click("Next board")
  driver.cut(tab)
  expect tab.is_visible("No habit showed, so we'll call that miss a one-off.")
  tab.click("Next board")
  expect tab.count(css(".strip")) == 0
}

test "a tiebreak in the middle of lessons goes back to them, even after a reload" {
  recheck = waiting_on(:single(job(:read, "20 1/4", start: 1)), :offset, purpose: :recheck)
  tab = driver.open_drill(recheck)
  driver.answer(tab, "21 1/4")
  tab.click("Next board")
  tab.reload()
  driver.cut(tab)
  expect tab.is_visible("No habit showed this time, so it's back to the lessons.")
  tab.click("Next board")
  expect tab.count(css("#end .for-offset")) == 1
}

test "a double click neither skips a verdict nor turns on the labels" {
  set_time_limit(120s)
  tab = open_new()
  tab.resize(each(1280, 390), 800)
  tab.type("Length", "14 13/16")
  tab.double_click("Cut it")
  tab.double_click("Next board")
  expect text_of(tab, ".eyebrow") == "Cut 2" and tab.count(css(".earned")) == 1
}

test "an answer isn't given to a question that another tab has put in its place" {
  tab = open_new()
  tab.store(:local, "drill", json.encode(Drill(:single(job(:read, "30 1/4")))), is_heard: false)
  driver.answer(tab, "14 13/16")
  expect text_of(tab, "#scrap") == `0"` and tab.value("Length") == ""
  expect tab.texts(css("#end .numeral")).has("30")
}

test "an answer given with labels doesn't count when the save has lost them" {
  tab = open_new()
  tab.click("Show labels")
  tab.store(:local, "drill", each("damaged", json.encode(opening())), is_heard: false)
  expect tab.count(css(".strip")) == 1
  driver.answer(tab, "14 13/16")
  expect tab.count(css(".earned")) == 0
  expect text_of(tab, ".credit") == "The labels were on, so that one doesn't count toward mastery."
}

test "an answer doesn't count when a tab that hasn't been heard from has labels on" {
  tab = open_new()
  var other = opening()
  other.show_labels()
  tab.store(:local, "drill", json.encode(other), is_heard: false)
  driver.answer(tab, "14 13/16")
  expect text_of(tab, ".credit") == "The labels were on, so that one doesn't count toward mastery."
}

test "a damaged save starts a fresh drill" {
  tab = open_new()
  tab.store(:local, "drill", `{"question":{"task":"read","piece":-4},"skill":"saw"}`)
  tab.reload()
  driver.cut(tab)
  expect text_of(tab, ".credit") == "The right inch: 1 of 3 notches."
}

test "the drill goes on when the browser can't save it" {
  tab = open_new()
  tab.set_storage_full(true)
  tab.click("Show labels")
  driver.answer(tab, "14 13/16")
  tab.click("Next board")
  expect text_of(tab, ".eyebrow") == "Cut 2" and tab.count(css(".earned")) == 0
}

test "the longest verdict fits a small phone" {
  set_time_limit(120s)
  tab = open_on(job(:add_saw(:beam), "40 11/16", start: 10), skill: :saw)
  tab.resize(320, 640)
  driver.answer(tab, "40 11/16")
  tab.click("Cut list")
  expect not tab.overflows_horizontally(css("html, .job"))
}

test "random use never breaks the page" {
  set_time_limit(240s)
  tab = open_on(job(each(:read, :mark), "20 1/4", start: 1))
  tab.run_random_steps(40)
}

test "an order can be taken after any verdict that practice would follow" {
  tab = open_new()
  expect not tab.is_visible("Take an order")
  driver.cut(tab, error: each(0, 5 * 16))
  for notches in 1..=2 {
    tab.click("Take an order")
    expect text_of(tab, ".eyebrow") == "Cut {notches + 1}" and driver.ordered(tab) is not none
    driver.cut(tab)
    expect text_of(tab, ".credit") == "The saw's width: {notches} of 3 notches."
  }
}

test "an order laid end to end brings two labeled orders and a bare one, with no way round" {
  set_time_limit(120s)
  tab = driver.open_order(helpers.order_a())
  driver.cut_at(tab, "14 3/8, 34 7/8, 46 3/16")
  for has_labels in [true, true, false] {
    expect not tab.is_visible("Take an order")
    tab.click("Next board")
    expect tab.count(css(".pieces b")) == 2 and (tab.count(css(".for-saw")) == 1) == has_labels
    driver.cut(tab)
  }

  expect text_of(tab, ".credit") == "The saw's width: 1 of 3 notches."
  expect tab.is_visible("Take an order")
}

test "a tiebreak after an order has two pieces, no labels and no way round" {
  tab = driver.open_order(helpers.band_order())
  driver.cut_at(tab, "14 1/4, 30 7/8")
  expect not tab.is_visible("Take an order")
  tab.click("Next board")
  expect text_of(tab, ".eyebrow .badge") == "Tiebreak" and not tab.is_visible("Show labels")
  order = driver.ordered(tab) else panic("it's an order")
  (error, trouble) =
    each((-1, "miscounting the ticks"), (-order.saw.kerf, "losing the saw's width"))
  driver.cut(tab, error: error)
  expect order.items.size == 2 and text_of(tab, ".diagnosis strong") == "That looks like {trouble}."
}

test "a tab that's behind can't take an order in place of another tab's lesson" {
  tab = open_new()
  driver.cut(tab)
  var other = opening()
  other.submit([helpers.size("15 13/16")])
  tab.store(:local, "drill", json.encode(other), is_heard: false)
  tab.click("Take an order")
  expect driver.ordered(tab) is none and text_of(tab, ".verdict h3") == `1" too long`
}
