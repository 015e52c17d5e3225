import test_tabs { BrowserTab, css, open_tab }
import ./drill { waiting_on }
import ./driver { open_saved, text_of }
import ./helpers { job }

with test_tabs

// Asks for a reading of 7 3/16, from a hand who has these notches and owes no mark or order.
fn open_with(notches: [Int], asked: Skill) -> BrowserTab {
  reading = job(:read, "7 3/16")
  driver.open_drill(waiting_on(:single(reading), asked, notches: notches, requirements: :passed))
}

fn notches_shown(tab: BrowserTab) -> List<Int> {
  List.filled_by(6, at => tab.count(css("li:nth-child({at + 1}) .earned")))
}

test "one missing notch, on any skill, keeps a hand from the saw" {
  short = each(0..6)
  notches = List.filled_by(6, at => if at == short { 2 } else { 3 })
  tab = open_with(notches, Skill.all[short])
  expect notches_shown(tab) == notches and not tab.is_visible("Cleared for the saw")
  driver.cut(tab)
  expect tab.is_visible("Cleared for the saw")
}

test "none, some and mastered are told apart in words" {
  tab = open_with([0, 1, 2, 3, 0, 3], :counting)
  expect text_of(tab, ".standing") == "0 of 3 | 1 of 3 | 2 of 3 | Mastered | 0 of 3 | Mastered"
}

test "a miss takes just the notches that it should" {
  (miss, left) = each(
    ("7 3/8", [3, 0, 0, 3, 3, 3]),  // Sixteenths are to blame.
    ("20", [3, 0, 3, 3, 3, 3]),     // Nothing is.
  )
  tab = open_with([3; 6], :counting)
  has_labels = each(false, true)
  if has_labels { tab.click("Show labels") }
  driver.answer(tab, miss)
  expect notches_shown(tab) == if has_labels { [3; 6] } else { left }
}

test "eighteen right cuts clear a hand for the saw, until he misses again" {
  set_time_limit(120s)
  tab = open_tab("/")
  for cuts in 0..18 {
    expect tab.count(css(".earned")) == cuts and not tab.is_visible("Cleared for the saw")
    expect text_of(tab, "#mastered") == "{max(cuts - 12, 0)} of 6"
    driver.cut(tab)
    tab.click("Next board")
  }

  expect tab.is_visible("Cleared for the saw") and tab.count(css(".mastered")) == 6
  driver.cut(tab, error: 16)
  expect text_of(tab, "#mastered") == "5 of 6" and not tab.is_visible("Cleared for the saw")
}

test "a notch goes on the skill that was asked, and a labeled answer gets none" {
  tab = open_tab("/")
  tab.click("Show labels")
  driver.cut(tab)
  tab.click("Next board")
  driver.cut(tab)
  expect tab.count(css(".earned")) == 1
  expect text_of(tab, "li:has(.earned)") == "Counting ticks 1 of 3"
}

test "starting over asks first" {
  tab = open_tab("/")
  driver.cut(tab)
  tab.click("Start over")
  tab.click("Cancel")
  expect tab.count(css(".earned")) == 1
  tab.click("Start over")
  tab.click("Clear it all")
  expect tab.count(css(".earned")) == 0 and text_of(tab, ".eyebrow") == "Cut 1"
  expect tab.value("Length") == ""
}

// A save from before marks in eighths were recorded, which is waiting on a cut for the saw's width.
fn open_older_save(saw_notches: Int, cuts: Str = "") -> BrowserTab {
  saved = `{"number":40,"question":{"task":{"add_saw":"chop"},"piece":325},"skill":"saw",`
    + `"mastery":{"earned":[["whole_inch",3],["counting",3],["sixteenths",3],["offset",3],`
    + `["feet",3],["saw",NOTCHES]]},"cuts":[CUTS]}`
  open_saved(saved.replace("NOTCHES", "{saw_notches}").replace("CUTS", cuts))
}

test "a hand who was cleared in an older save stays cleared until he misses" {
  set_time_limit(120s)
  tab = open_older_save(3)
  for _ in 0..2 {
    expect tab.is_visible("Cleared for the saw")
    driver.cut(tab)
    tab.click("Next board")
  }

  expect tab.is_visible("Cleared for the saw")
  driver.cut(tab, error: 5 * 16)
  expect not tab.is_visible("Cleared for the saw")
}

test "a hand with every notch is told that he owes a mark in eighths, and is asked for it" {
  set_time_limit(120s)
  tab = open_older_save(2)
  driver.cut(tab)
  for has_labels in [true, false] {
    tab.reload()
    expect text_of(tab, "#mastered") == "6 of 6" and not tab.is_visible("Cleared for the saw")
    expect tab.has_text(css("#held-back"), "mark a length in eighths on a bare tape")
    tab.click("Next board")
    expect text_of(tab, "#heading").starts_with("Mark") and text_of(tab, "#heading").contains("/8")
    if has_labels { tab.click("Show labels") }
    driver.cut(tab)
  }

  fills_the_order_that_he_owes(tab)
}

// An order with labels won't do, so he's asked for another.
fn fills_the_order_that_he_owes(tab: BrowserTab) {
  for has_labels in [true, false] {
    tab.reload()
    expect text_of(tab, "#mastered") == "6 of 6" and not tab.is_visible("Cleared for the saw")
    expect text_of(tab, "#held-back")
      == "You have every notch. To be cleared for the saw, fill an order on a bare tape."
    tab.click("Next board")
    expect driver.ordered(tab) is not none
    if has_labels { tab.click("Show labels") }
    driver.cut(tab)
  }

  expect tab.is_visible("Cleared for the saw") and tab.count(css("#held-back")) == 0
}

test "a mark in eighths that's in an older save's cut list counts" {
  cut = `{"number":9,"question":{"task":"mark","piece":326},"answer":326,"had_labels":false}`
  tab = open_older_save(2, cuts: cut)
  driver.cut(tab)
  fills_the_order_that_he_owes(tab)
}

// A save in the form that it had just before orders.
const cleared_before_orders =
  `{"number":21,"question":{"task":"read","piece":325,"start_inch":0,"is_in_feet":false},`
    + `"skill":"feet","purpose":"practice","interrupts_lessons":false,"fractions":"mixed",`
    + `"has_labels":false,"answer":325,"mastery":{"earned":[["whole_inch",3],["counting",3],`
    + `["sixteenths",3],["offset",3],["feet",3],["saw",3]]},"eighths":"passed","scrap":40,"cuts":[`
    + `{"number":20,"question":{"task":"mark","piece":326},"answer":366,"had_labels":true},`
    + `{"number":21,"question":{"task":"read","piece":325},"answer":325,"had_labels":false}]}`

test "a save that was cleared before orders opens cleared, and he owes one once he misses" {
  set_time_limit(120s)
  tab = open_saved(cleared_before_orders)
  expect tab.is_visible("Cleared for the saw") and text_of(tab, "#scrap") == `2 1/2"`
  tab.click("Cut list")
  expect tab.texts(css("tbody tr")) == [
    `21 Read 20 5/16" 20 5/16" Dead on None`,
    `20 Mark, with labels 20 3/8" 22 7/8" An unusual miss 2 1/2"`,
  ]

  // It's the saw's turn, and he gets through its order with labels.
  tab.click("Next board")
  tab.click("Show labels")
  driver.cut(tab)
  tab.reload()
  expect tab.is_visible("Cleared for the saw")
  for error in [5 * 16, 0, 0, 0] {
    tab.click("Next board")
    driver.cut(tab, error: error)
    expect not tab.is_visible("Cleared for the saw")
  }

  fills_the_order_that_he_owes(tab)
}

test "a hand who was only held back by the mark in an older save owes an order too" {
  tab = open_saved(cleared_before_orders.replace("passed", "owed"))
  expect tab.has_text(css("#held-back"), "eighths on a bare tape, and then fill an order on one.")
  tab.click("Next board")
  driver.cut(tab)
  fills_the_order_that_he_owes(tab)
}
