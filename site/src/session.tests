// Reloads, lost saves, and a browser that can't save.
import json
import test_tabs { BrowserTab, css, open_tab }
import ./drill { Purpose }
import ./driver { asked, open_new, open_on, text_of }
import ./helpers { job }
import ./slips

with test_tabs

test "with storage working, a reload changes nothing" {
  tab = open_tab("/")
  if each(false, true) {
    driver.cut(tab)
    tab.click("Next board")
  }

  (has_labels, is_answered) = (each(false, true), each(false, true))
  notches = tab.count(css(".earned"))
  if has_labels { tab.click("Show labels") }
  if is_answered { driver.cut(tab) }
  before = (asked(tab), text_of(tab, ".job > header, .job > footer, .panels"))
  tab.reload()
  expect (asked(tab), text_of(tab, ".job > header, .job > footer, .panels")) == before
  if not is_answered { driver.cut(tab) }
  expect tab.count(css(".earned")) == notches + (if has_labels { 0 } else { 1 })
  expect tab.stored_keys(:local) == ["drill"]
}

test "a reload doesn't give a second try" {
  tab = open_new()
  driver.answer(tab, "15 13/16")
  tab.reload()
  expect text_of(tab, ".verdict h3") == `1" too long`
}

test "a reload keeps an order and its labels, which cost its notch" {
  tab = driver.open_order(helpers.order_a())
  driver.set_lines(tab, "14 3/8, 35")
  tab.click("Show labels")
  tab.reload()
  expect driver.ordered(tab) == helpers.order_a() and tab.count(css(".for-saw")) == 1
  driver.cut_at(tab, "14 3/8, 35, 46 7/16")
  expect text_of(tab, ".credit") == "The labels were on, so that one doesn't count toward mastery."
  expect tab.count(css(".earned")) == 0
  expect (tab.stored(:local, "drill") else "").contains(`"orders":"owed"`)
}

test "with no save, the opening question is for the right inch, and varies" {
  set_time_limit(120s)
  var pieces = Set<Int>()
  for visit in 0..20 {
    tab = open_tab("/", browser: "visit {visit}")
    question = asked(tab)
    pieces.add(question.piece)
    expect slips.suspects(question, question.piece + 16) == [:whole_inch]
    driver.cut(tab)
    expect text_of(tab, ".credit") == "The right inch: 1 of 3 notches."
    tab.close()
  }

  expect pieces.size >= 10
}

test "a damaged save starts a fresh drill" {
  tab = open_new()
  tab.store(:local, "drill", `{"question":{"task":"read","piece":-4},"skill":"saw"}`)
  tab.reload()
  driver.cut(tab)
  expect text_of(tab, ".credit") == "The right inch: 1 of 3 notches."
}

type Help = labels | right_verdict | wrong_verdict

// A tiebreak has no labels to ask for, but its verdict gives away the answer.
fn get_help(tab: BrowserTab, help: Help) {
  if help == :labels and tab.is_visible("Show labels") { return tab.click("Show labels") }
  driver.cut(tab, error: if help == :wrong_verdict { 16 } else { 0 })
}

test "losing the save never brings back an opening question that he has had help with" {
  set_time_limit(240s)
  tab = open_tab("/")
  (is_heard, reloads) = (each(false, true), each(false, true))

  // An open page takes no notice of a damaged save, and so keeps its labels, as in
  // other_tabs.tests.
  left = if reloads { each(none, some("damaged")) } else { none }
  for help in Help.all {
    helped = asked(tab)
    get_help(tab, help)
    tab.store(:local, "drill", left, is_heard: is_heard)
    if reloads {
      tab.reload()
    } else if not is_heard {
      // He carries on, and so the page finds out.
      if help == :labels { driver.cut(tab) } else { tab.click("Next board") }
    }

    expect asked(tab).piece != helped.piece and tab.count(css(".earned")) == 0
  }
}

test "the drill goes on when the browser can't save it" {
  tab = open_new()
  tab.set_storage_full(true)
  tab.click("Show labels")
  driver.answer(tab, "14 13/16")
  tab.click("Next board")
  expect text_of(tab, ".eyebrow") == "Cut 2" and tab.count(css(".earned")) == 0
}

test "lessons work in a browser that has never been able to save" {
  tab = test_tabs.open_blank_tab()
  tab.set_storage_full(true)
  tab.visit("/")
  driver.cut(tab, error: 16)
  for has_labels in [true, true, false] {
    tab.click("Next board")
    expect (tab.count(css(".strip")) > 0) == has_labels
    driver.cut(tab)
  }

  expect text_of(tab, ".credit") == "The right inch: 1 of 3 notches."
}

test "a question whose labels couldn't be saved doesn't come back bare" {
  tab = open_tab("/")
  driver.cut(tab)
  tab.click("Next board")
  tab.set_storage_full(true)
  tab.click("Show labels")
  labeled = asked(tab)
  tab.reload()
  expect asked(tab).piece != labeled.piece and tab.has_text(css("#redrawn"), "can't save")
  driver.cut(tab)
  expect text_of(tab, ".credit") == "Counting ticks: 1 of 3 notches."
  tab.click("Next board")
  tab.click("Show labels")
  expect tab.count(css("#end .label")) > 0 and tab.count(css("#redrawn")) == 0
}

// Plays on from a miss with two explanations, until a question is asked for this purpose.
fn play_until(purpose: Purpose) -> BrowserTab {
  tab = open_on(job(:read, "20 1/4", start: 1))
  driver.answer(tab, "21 1/4")
  for step in [Purpose.tiebreak, :first_lesson, :last_lesson, :recheck, :practice] {
    tab.click("Next board")
    if step == purpose { break }
    driver.cut(tab, error: if step == :tiebreak { asked(tab).start() } else { 0 })
  }

  tab
}

test "a page that can't save never counts a question that he may have had help with" {
  set_time_limit(240s)
  start = each(none, some(Purpose.practice), some(Purpose.tiebreak), some(Purpose.recheck))
  tab = if start is some(purpose) { play_until(purpose) } else { open_tab("/") }
  (heading, progress) = (text_of(tab, ".eyebrow"), text_of(tab, ".panels"))
  tab.set_storage_full(true)
  for help in Help.all {
    helped = asked(tab)
    get_help(tab, help)
    tab.reload()
    expect asked(tab).piece != helped.piece

    // Nor does the old one come back when he looks at another tab.
    replacement = asked(tab)
    tab.hide()
    open_tab("/").close()
    tab.show()
    expect asked(tab) == replacement

    // Only the board has changed.
    expect text_of(tab, ".eyebrow") == heading and text_of(tab, ".panels") == progress
  }
}

test "a page that can't save keeps a question that was saved with its labels or its verdict" {
  tab = open_tab("/")
  get_help(tab, Help.all[each(0..3)])
  tab.set_storage_full(true)
  before = (asked(tab), text_of(tab, ".job > header, .job > footer"))
  tab.reload()
  expect (asked(tab), text_of(tab, ".job > header, .job > footer")) == before
}

test "a page that can't save puts another order in place of a bare one" {
  set_time_limit(240s)
  tab = driver.open_order(helpers.band_order())

  // This goes on to a tiebreak, and then through the lessons to their recheck.
  errors = [-1, -6, 0, 0][..each(0, 1, 4)]
  for error in errors {
    driver.cut(tab, error: error)
    tab.click("Next board")
  }

  (heading, progress) = (text_of(tab, ".eyebrow"), text_of(tab, ".panels"))
  tab.set_storage_full(true)
  helped = driver.ordered(tab) else panic("an order is waiting")
  get_help(tab, each(Help.labels, Help.wrong_verdict))
  tab.reload()
  order = driver.ordered(tab) else panic("it's still an order")
  expect order.items[0].piece != helped.items[0].piece
    and tab.has_text(css("#redrawn"), "can't save")
  expect errors.is_empty() or order.items.size == 2
  expect text_of(tab, ".eyebrow") == heading and text_of(tab, ".panels") == progress
}

// Otherwise a page might find room as it opens, and still lose an order's verdict.
test "the largest order, with its answer, takes less room than the page asks for" {
  var filled = helpers.on_order(driver.four_pieces())
  filled.submit(filled.work.right_answer())
  expect json.encode(filled).size - json.encode(helpers.opening()).size < room_needed
}
