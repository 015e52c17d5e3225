import test_tabs { BrowserTab, css, open_tab, wait }
import ./driver { is_legible, middle_of, open_on, text_of, ticks_past }
import ./helpers { job }
import ./question { Question }
import ./slips { Skill }

with test_tabs

fn labeled(question: Question, skill: Skill) -> BrowserTab {
  tab = open_on(question, skill: skill)
  expect tab.count(css(".strip")) == 0
  tab.click("Show labels")
  wait(1s)
  tab
}

test "sixteenths are labeled over their eighths" {
  tab = labeled(job(:read, "14 5/16"), :sixteenths)
  expect text_of(tab, ".pointed text") == "5 | 16"
  expect text_of(tab, ".note") == "7/8 | 1/8 | 1/4 | 3/8 | 1/2 | 5/8 | 3/4 | 7/8 | 1/8"
}

test "each quarter is labeled with the inch that it belongs to" {
  tab = labeled(job(:read, "14 13/16"), :whole_inch)
  expect text_of(tab, ".top").contains("13 3/4 | 14 | 14 1/4 | 14 1/2 | 14 3/4 | 15 |")
}

test "an offset tape is renumbered from the board's start" {
  tab = labeled(job(:read, "14 5/16", start: 3), :offset)
  expect text_of(tab, "#start .top") == `0"`
  expect text_of(tab, "#end .top") == `13" | 14" | 15" | 16"`
  expect tab.texts(css("#end .note"))[1] == "17 \u{2212} 3"
}

test "feet and inches are labeled both ways" {
  tab = labeled(job(:read, "37 1/4", is_in_feet: true), :feet)
  expect text_of(tab, ".top").starts_with(`2' 11" | 3' | 3' 1"`)
  expect text_of(tab, ".note").starts_with(`24 + 11 = 35" | 36 + 0 = 36" | 36 + 1 = 37"`)
}

test "the tape zooms in on a saw's cut, and its labels are under their ticks" {
  set_time_limit(120s)
  tab = labeled(job(:add_saw(:beam), "14 15/16"), :saw)
  kerf = tab.bounding_box(css(".kerf"))
  expect kerf.width > 75.0 and ticks_past(tab, 14, kerf.x + kerf.width) == 18.0
  expect text_of(tab, ".top").ends_with("15 | 16 | 17 | 18")
  expect text_of(tab, ".note") == "+1 | +2 | +3"
  expect ticks_past(tab, 14, middle_of(tab, css(".note", text: "+3"))) == 18.0
}

test "ticks are numbered from zero at each inch" {
  tab = labeled(job(:read, "14 9/16"), :counting)
  expect text_of(tab, ".pointed text") == "9"
  expect text_of(tab, ".label:has(.note) text") == "0 | start | 0 | start"
}

test "each trouble gets its own labels for two right answers, and then a bare question" {
  set_time_limit(120s)
  (question, miss, strip, skill) = each(
    (job(:read, "7 3/4"), "8 3/4", "whole_inch", "The right inch"),
    (job(:read, "7 9/16"), "7 5/8", "counting", "Counting ticks"),
    (job(:read, "7 3/16"), "7 3/8", "sixteenths", "Sixteenths"),
    (job(:read, "7", start: 3), "10", "offset", "Offset starts"),
    (job(:read, "3' 5", is_in_feet: true), "35", "feet", "Feet and inches"),
    (job(:add_saw(:chop), "7 5/16"), "7 5/16", "saw", "The saw's width"),
  )
  tab = open_on(question)
  driver.answer(tab, miss)
  expect tab.count(css("#end .for-{strip}")) == 1
  for _ in 0..2 {
    tab.click("Next board")
    expect tab.count(css("#end .for-{strip} .label")) > 0
    driver.cut(tab)
  }

  tab.click("Next board")
  expect tab.count(css(".strip, .kerf, .earned")) == 0
  driver.cut(tab)
  expect text_of(tab, ".credit") == "{skill}: 1 of 3 notches."
}

test "the labels follow the pencil, and not the answer" {
  tab = labeled(job(:mark, "14 5/16"), :counting)
  for key in ["pageup", "right", "right"] { tab.press(key) }
  wait(1s)
  expect text_of(tab, ".pointed text") == "2"
}

test "labels still cost the notch after a reload, or in another tab" {
  (tab, other) = (open_tab("/"), open_tab("/"))
  other.click("Show labels")
  if each(false, true) { tab.reload() }
  expect tab.is_visible("Labels on: doesn't count toward mastery")
  driver.cut(tab)
  expect text_of(tab, ".credit") == "The labels were on, so that one doesn't count toward mastery."
}

test "no label is sliced when 14 13/16 is read as 15 13/16" {
  set_time_limit(120s)
  tab = driver.open_new()
  tab.resize(each(1280, 390), 800)
  driver.answer(tab, "15 13/16")
  wait(1s)
  expect is_legible(tab, "#end")
  expect text_of(tab, ".top").contains("14 | 14 1/4 | 14 1/2 | 14 3/4 | 15")
}

test "every trouble's labels are whole on any screen, and those that he needs are there" {
  set_time_limit(240s)
  (skill, needed) = each(
    (Skill.whole_inch, "50 | 50 1/4 | 50 1/2 | 50 3/4 | 51"),
    (Skill.counting, "0 | 1 | 2 | 3 | 4 | 5 | 6 | 7 | 8 | 9 | 10 | 11 | 12 | 13 | 14 | 15 | 0"),
    (Skill.sixteenths, "1 | 2 | 3 | 4 | 5 | 6 | 7 | 8 | 9 | 10 | 11 | 12 | 13 | 14 | 15"),
    (Skill.offset, `40" | 41"`),
    (Skill.feet, `4' 2" | 4' 3"`),
    (
      Skill.saw,
      "1 | 2 | 3 | 4 | 5 | 6 | 7 | 8 | 9 | 10 | 11 | 12 | 13 | 14 | 15 | 16 | 17 | 18 | 19 | 20 | 21",
    ),
  )
  tab = labeled(job(:add_saw(:chain), "40 15/16", start: 10), skill)
  for width in [1280, 1000, 820, 660, 600, 480, 390, 320] {
    tab.resize(width, 800)
    wait(1s)
    expect is_legible(tab, "#end") and text_of(tab, "#end .top").contains(needed)
    if skill == :offset {
      expect is_legible(tab, "#start") and text_of(tab, "#start .top") == `0"`
    }
  }
}

test "an order's labels draw and count the cut past each of his lines" {
  set_time_limit(120s)
  tab = driver.open_order(helpers.order_a())
  driver.set_lines(tab, "14 3/8, 34 15/16")
  tab.click("Show labels")
  wait(1s)
  expect text_of(tab, "#overview .count") == "+2 | +2" and tab.count(css("#overview .kerf")) == 2
  for (piece, whole, ticks) in [(0, 14, 6.0), (1, 34, 15.0)] {
    tab.press("{piece + 1}")
    wait(1s)
    kerf = tab.bounding_boxes(css("#end .kerf"))[piece]
    expect ticks_past(tab, whole, kerf.x) == ticks
    expect ticks_past(tab, whole, kerf.x + kerf.width) == ticks + 2.0
    expect text_of(tab, ".note") == "+1 | +2"
    expect ticks_past(tab, whole, middle_of(tab, css(".note", text: "+2"))) == ticks + 2.0
  }
}
