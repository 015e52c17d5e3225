// Trying a missed board again.
import json
import test_tabs { BrowserTab, css, open_tab }
import ./drill { Drill }
import ./driver { asked, cut_at, cut_list, open_on, text_of }
import ./helpers { job, order_a, size }

with test_tabs

fn missed_reading() -> BrowserTab {
  tab = driver.open_new()
  tab.click("Show labels")
  driver.answer(tab, "9")
  tab
}

// The board starts at the 1.
fn mark_at(tab: BrowserTab, position: Str) {
  driver.move_pencil(tab, size(position) - 16)
  tab.click("Cut it")
}

fn missed_mark() -> BrowserTab {
  tab = open_on(job(:mark, "20 3/8", start: 1))
  mark_at(tab, "30")
  tab
}

fn missed_order() -> BrowserTab {
  tab = driver.open_order(order_a())
  tab.click("Show labels")
  cut_at(tab, "14 3/8, 35, 71 7/8")
  tab
}

fn has_verdict(tab: BrowserTab) -> Bool { tab.count(css(".verdict, .flag, .bench .scrap")) > 0 }

test "a missed reading comes back with an empty box, and a right try leaves the bin alone" {
  tab = missed_reading()
  expect text_of(tab, "#scrap") == `9"` and has_verdict(tab)
  tab.click("Try it again")
  expect asked(tab) == job(:read, "14 13/16") and not has_verdict(tab)
  expect tab.value("Length") == "" and tab.is_focused("Length")
  expect text_of(tab, ".badge") == "Another try | Labels on: doesn't count toward mastery"
  driver.answer(tab, "14.8125")
  expect text_of(tab, ".verdict h3") == `Dead on: 14 13/16"` and text_of(tab, "#scrap") == `9"`
  expect not tab.is_visible("Try it again")
  expect cut_list(tab) == [
    `1 Read, with labels, again 14 13/16" 14 13/16" Dead on None`,
    `1 Read, with labels 14 13/16" 9" An unusual miss 9"`,
  ]
}

test "a missed mark comes back with no line, and each miss adds its own scrap" {
  tab = missed_mark()
  expect text_of(tab, "#scrap") == `8 5/8"`
  for (position, headline, scrap) in [
    ("11", `10 3/8" too short`, `1' 6 5/8"`),
    ("24 3/8", `3" too long`, `1' 9 5/8"`),
  ] {
    tab.click("Try it again")
    expect asked(tab) == job(:mark, "20 3/8", start: 1) and not has_verdict(tab)
    expect driver.pencil_place(tab) == 0 and tab.is_focused("Pencil")
    mark_at(tab, position)
    expect text_of(tab, ".verdict h3") == headline and text_of(tab, "#scrap") == scrap
  }

  expect text_of(tab, ".offcut") == `3" | 10" | 8 5/8"`
  expect cut_list(tab).map(row => row.starts_with("1 Mark, again")) == [true, true, false]
}

test "a missed order comes back with all of its pieces, on a whole board" {
  tab = missed_order()
  expect text_of(tab, "#scrap") == `2' 1 7/16"`
  tab.click("Try it again")
  expect driver.ordered(tab) == order_a() and not has_verdict(tab)
  expect tab.count(css("#overview :is(.line, .kerf)")) == 0
  cut_at(tab, "14 3/8, 35, 46 7/16")
  expect text_of(tab, "#totals") == `Good wood 46 3/16" Scrap None Sawdust 3/8" Left 25 7/16"`
  expect text_of(tab, "#scrap") == `2' 1 7/16"`
  expect cut_list(tab) == [
    `1 Order, piece 1 of 3, with labels, again 14 3/8" 14 3/8" Dead on None`,
    `1 Order, piece 2 of 3, with labels, again 1' 8 1/2" 1' 8 1/2" Dead on None`,
    `1 Order, piece 3 of 3, with labels, again 11 5/16" 11 5/16" Dead on None`,
    `1 Order, piece 1 of 3, with labels 14 3/8" 14 3/8" Dead on None`,
    `1 Order, piece 2 of 3, with labels 1' 8 1/2" 1' 8 1/2" Dead on None`,
    `1 Order, piece 3 of 3, with labels 11 5/16" 36 3/4" An unusual miss 2' 1 7/16"`,
  ]
}

test "on another try, what isn't a length gets advice at no cost" {
  tab = missed_reading()
  tab.click("Try it again")
  driver.answer(tab, "about a foot or so")
  expect tab.count(css("#advice.danger")) == 1 and not has_verdict(tab)
  expect text_of(tab, "#scrap") == `9"` and cut_list(tab).size == 1
}

test "on another try, a line that isn't set gets advice at no cost" {
  tab = missed_order()
  tab.click("Try it again")
  cut_at(tab, "14 3/8, 35")
  expect text_of(tab, "#advice").starts_with("Piece 3 has no line yet.") and not has_verdict(tab)
  expect text_of(tab, "#scrap") == `2' 1 7/16"` and cut_list(tab).size == 3
}

test "a reload keeps a try that's waiting, or its verdict" {
  tab = missed_mark()
  tab.click("Try it again")
  tab.reload()
  expect asked(tab) == job(:mark, "20 3/8", start: 1) and text_of(tab, "#scrap") == `8 5/8"`
  expect text_of(tab, ".badge") == "Another try: doesn't count toward mastery"
  mark_at(tab, "11")
  tab.reload()
  expect text_of(tab, ".verdict h3") == `10 3/8" too short` and tab.is_visible("Try it again")
  expect text_of(tab, "#scrap") == `1' 6 5/8"` and cut_list(tab).size == 2
}

test "a phone shows all three buttons whole, and Enter presses Next board" {
  set_time_limit(120s)
  tab = missed_order()
  expect tab.texts(css(".choices button")) == ["Next board", "Try it again", "Take an order"]
  for width in [390, 320] {
    tab.resize(width, 800)
    boxes = tab.bounding_boxes(css(".choices button"))
    for at, box in boxes {
      expect 0.0 <= box.x and box.x + box.width <= F64(width)
      expect boxes[..at].all(
        other => other.x + other.width <= box.x or other.y + other.height <= box.y
      )
    }

    expect not tab.overflows_horizontally(css("html, .job, .choices, .choices button"))
  }

  tab.press("enter")
  expect text_of(tab, ".eyebrow") == "Cut 2" and driver.ordered(tab) is none
}

test "a right try earns no notch, reload or not, and the lessons still follow" {
  tab = driver.open_new()
  driver.answer(tab, "15 13/16")
  expect tab.count(css(".strip")) == 1
  tab.click("Try it again")
  if each(false, true) { tab.reload() }
  expect tab.count(css(".strip")) == 0 and tab.is_visible("Show labels")
  driver.cut(tab)
  expect text_of(tab, "#finding p")
    == "You'd seen the answer, so that one doesn't count toward mastery. | "
      + "The next board follows up on an earlier miss."
  expect tab.count(css(".earned")) == 0 and not tab.is_visible("Take an order")
  tab.click("Next board")
  expect tab.count(css("#end .for-whole_inch")) == 1
  expect text_of(tab, ".badge") == "Labels on: doesn't count toward mastery"
}

test "a tiebreak follows a tie that's put right, and can itself be tried again with no labels" {
  tab = open_on(job(:read, "20 1/4", start: 1))
  driver.answer(tab, "21 1/4")
  tab.click("Try it again")
  driver.cut(tab)
  tab.reload()
  tab.click("Next board")
  expect text_of(tab, ".badge") == "Tiebreak"
  driver.cut(tab, error: asked(tab).start())
  tab.click("Try it again")
  expect not tab.is_visible("Show labels") and text_of(tab, "#story").starts_with("A customer")
  driver.cut(tab)
  expect not tab.has_text(css("#finding"), "No habit")
  tab.click("Next board")
  expect tab.count(css("#end .for-offset")) == 1
}

test "a page that can't save keeps the very question of a try that's waiting" {
  tab = missed_mark()
  tab.click("Try it again")
  tab.set_storage_full(true)
  tab.reload()
  expect asked(tab) == job(:mark, "20 3/8", start: 1) and tab.count(css("#redrawn")) == 0
  mark_at(tab, "21 3/8")
  expect text_of(tab, ".verdict h3") == `Dead on: 20 3/8"` and tab.count(css(".earned")) == 0
}

test "two tabs share each try, and tally it once" {
  (tab, other) = (missed_mark(), open_tab("/"))
  other.click("Try it again")
  mark_at(tab, "11")
  expect text_of(other, "#scrap") == `1' 6 5/8"` and cut_list(other).size == 2
}

test "a tab that's behind can't answer a try that it hasn't shown" {
  tab = driver.open_new()
  var other = helpers.opening()
  other.submit([size("9")])
  other.try_again(other.entry() else panic("it was cut"))
  tab.store(:local, "drill", json.encode(other), is_heard: false)
  driver.answer(tab, "9")
  expect text_of(tab, "#scrap") == `9"` and tab.value("Length") == ""
}

test "a tab that's behind can't try again some other question than the one that it shows" {
  tab = missed_reading()
  var other = helpers.opening()
  other.submit([size("9")])
  other.advance(1)
  other.submit([other.work.first().right_answer() + 16])
  tab.store(:local, "drill", json.encode(other), is_heard: false)
  tab.click("Try it again")
  expect text_of(tab, ".eyebrow") == "Cut 2" and text_of(tab, ".verdict h3") == `1" too long`
}

test "a miss in a save from before can be tried again, and keeps its tiebreak and its progress" {
  cut = `"work":{"single":{"task":"read","piece":324,"start_inch":1}},"answer":[340]`
  tab = driver.open_saved(
    `{"stet_version":2,"number":7,`
      + cut
      + `,"skill":"offset","mastery":{"earned":[["feet",2]]},`
      + `"scrap":48,"cuts":[{"number":7,`
      + cut
      + `,"had_labels":false}]}`
  )
  tab.click("Try it again")
  driver.answer(tab, "20 1/4")
  tab.click("Next board")
  expect text_of(tab, ".badge") == "Tiebreak" and tab.count(css(".earned")) == 2
  expect text_of(tab, "#scrap") == `3"`
  expect cut_list(tab).map(row => row.starts_with("7 Read, again")) == [true, false]
}

test "a double click neither skips a miss's verdict nor turns on another try's labels" {
  set_time_limit(120s)
  tab = driver.open_new()
  tab.resize(each(1280, 390), 800)
  tab.type("Length", "9")
  tab.double_click("Cut it")
  tab.double_click("Try it again")
  expect text_of(tab, ".badge") == "Another try: doesn't count toward mastery"
  expect text_of(tab, "#scrap") == `9"` and not has_verdict(tab)
}

// The page saved this after 20 1/8 and then 21 3/8, for a line 20 1/4" along a board at the 1.
const saved_at_a_tiebreak =
  `{"stet_version":2,"number":2,"attempt":1,"work":{"single":{"task":{"add_saw":"chain"},`
    + `"piece":681,"start_inch":3,"is_in_feet":false}},"skill":"saw","purpose":"tiebreak",`
    + `"interrupts_lessons":false,"tie":{"number":1,"work":{"single":{"task":{"add_saw":"chop"},`
    + `"piece":324,"start_inch":1,"is_in_feet":false}},"answer":[342],"had_labels":false,`
    + `"attempt":2},"misses":[{"number":1,"work":{"single":{"task":{"add_saw":"chop"},"piece":324,`
    + `"start_inch":1,"is_in_feet":false}},"answer":[322],"had_labels":false,"attempt":1}],`
    + `"fractions":"mixed","has_labels":false,"mastery":{"earned":[["saw",0]]},"eighths":"owed",`
    + `"orders":"owed","scrap":338,"cuts":[{"number":1,"work":{"single":{"task":{"add_saw":"chop"},`
    + `"piece":324,"start_inch":1,"is_in_feet":false}},"answer":[322],"had_labels":false,`
    + `"attempt":1},{"number":1,"work":{"single":{"task":{"add_saw":"chop"},"piece":324,`
    + `"start_inch":1,"is_in_feet":false}},"answer":[342],"had_labels":false,"attempt":2}]}`

test "a save with a tiebreak waiting, and lessons behind it, opens with both" {
  tab = driver.open_saved(saved_at_a_tiebreak)
  expect text_of(tab, ".eyebrow") == "Cut 2 Tiebreak"
  expect asked(tab) == job(:add_saw(:chain), "42 9/16", start: 3)
  expect text_of(tab, "#scrap") == `1' 9 1/8"` and cut_list(tab).size == 2
  driver.cut(tab)
  expect text_of(tab, "#finding p")
    == "The saw's width: 1 of 3 notches. | The next board follows up on an earlier miss."
  tab.click("Next board")
  expect text_of(tab, ".eyebrow") == "Cut 3 Labels on: doesn't count toward mastery"
  expect tab.count(css("#end .for-saw")) == 1
}

test "a drill is still saved under the same names" {
  expect json.encode(json.decode_saved<Drill>(saved_at_a_tiebreak)) == saved_at_a_tiebreak
}
