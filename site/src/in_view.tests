// What the window shows when a question or a verdict comes up.
import json
import test_tabs { BrowserTab, css, open_blank_tab, wait }
import ./drill { Drill }
import ./driver { answer, move_pencil, text_of }
import ./helpers { job, on_order, opening, order_a, size }

with test_tabs

data Screen { tab: BrowserTab, height: Int }

// The window has its size before the page opens.
fn open_in_window(window: (Int, Int), drill: Drill) -> Screen {
  tab = open_blank_tab()
  tab.resize(window.0, window.1)
  tab.store(:local, "drill", json.encode(drill))
  tab.visit("/")
  Screen { tab, height: window.1 }
}

// Those of these parts that are missing, or aren't whole in the window.
fn Screen.hides(self, parts: [Str]) -> List<Text> {
  wait(1s)
  parts.map(part => "{part}").filter(part => {
    boxes = @tab.bounding_boxes(css(part))
    boxes.is_empty() or boxes.any(box => box.y < 0.0 or box.y + box.height > F64(@height))
  })
}

test "the words that give the saw's width are in view after Next board" {
  set_time_limit(120s)
  reading = Drill(:single(job(:read, "2' 5 7/16", is_in_feet: true)), skill: :feet)
  screen = open_in_window(each((390, 664), (360, 640), (1366, 625)), reading)
  tab = screen.tab
  answer(tab, "2' 5 7/16")
  tab.click("Next board")
  expect text_of(tab, "#heading").ends_with("for the saw.")
  expect screen.hides(["#heading", "#story", "#start", "#end"]) == []
  tab.press("7")
  expect tab.value("Length") == "7"
}

test "the length to mark and the badge are in view after Try it again" {
  set_time_limit(120s)
  screen =
    open_in_window(each((390, 664), (360, 640), (1366, 625)), Drill(:single(job(:mark, "20 3/8"))))
  tab = screen.tab
  move_pencil(tab, size("20 3/16"))
  tab.click("Cut it")
  tab.click("Try it again")
  expect text_of(tab, ".eyebrow .badge").starts_with("Another try")
  expect screen.hides(["#heading", ".eyebrow .badge", "#start", "#end"]) == []
  tab.press("right")
  expect driver.pencil_place(tab) == 1 and tab.is_focused("Pencil")
}

test "a new hand's first question is in view after Start over" {
  set_time_limit(120s)
  screen = open_in_window(each((390, 844), (1280, 800)), opening())
  tab = screen.tab
  driver.cut(tab)
  tab.click("Start over")
  tab.click("Clear it all")
  expect screen.hides(["#heading", "#story", "#start", "#end", "#length"]) == []
  expect tab.is_focused("Length")
}

test "a phone on its side opens on the question's words, and on an order's pieces" {
  set_time_limit(120s)
  if each(false, true) {
    screen = open_in_window((844, 390), on_order(order_a()))
    expect screen.hides(["#heading", "#story", "[role=tab]"]) == []
  } else {
    screen = open_in_window((844, 390), Drill(:single(job(:add_saw(:chop), "20 1/4")), skill: :saw))
    expect screen.hides(["#heading", "#story"]) == []
  }
}

test "a verdict's headline is in view with the close-up and its flags, and Enter goes on" {
  set_time_limit(120s)
  saw = Drill(:single(job(:add_saw(:chop), "20 1/4", start: 10)), skill: :saw)
  screen = open_in_window((390, 664), saw)
  tab = screen.tab
  answer(tab, "20 1/4")
  expect text_of(tab, ".verdict h3") == `1/8" too short`
  expect screen.hides([".verdict h3", "#end", ".flag.right", ".flag.wrong"]) == []
  tab.press("enter")
  expect text_of(tab, ".eyebrow .badge") == "Tiebreak"
  expect screen.hides([".eyebrow .badge", "#heading", "#story"]) == []
}

// The words are always whole in view. So is the tape that goes with them, if the window can hold
// both.
fn Screen.expect_all_in_view(self) {
  has_verdict = @tab.count(css(".verdict")) > 0
  (words, tape) = if has_verdict {
    (".verdict h3", "#end")
  } else {
    (".eyebrow, #heading, #story, #redrawn, .pieces [role=tab]", "#bench")
  }

  expect @hides([words]) == []
  boxes = @tab.bounding_boxes(css("{words}, {tape}"))
  top = boxes.map(box => box.y).min() else panic("there are words")
  bottom = boxes.map(box => box.y + box.height).max() else panic("there are words")
  if bottom - top <= F64(@height) { expect @hides([tape]) == [] }
}

test "however a question or a verdict comes up, on any window, its words and its tape are in view" {
  set_time_limit(240s)
  drill = each(
    Drill(:single(job(:add_saw(:beam), "40 11/16", start: 10)), skill: :saw),
    Drill(:single(job(:mark, "1' 3/8", is_in_feet: true)), skill: :feet),
    on_order(helpers.order_of(:band, ["3", "2", "1' 1", "4"]), notches: 3),
  )
  screen = open_in_window(each((320, 568), (390, 664), (568, 320), (844, 390), (1366, 625)), drill)
  tab = screen.tab
  tab.set_frame_rate(4)
  screen.expect_all_in_view()

  // A miss, another try, whatever follows that, and then a new hand who takes an order.
  for step in [
    "miss", "reload", "Try it again", "reload", "cut", "Next board", "Start over", "cut",
    "Take an order", "redraw",
  ] {
    match step {
      "miss" => driver.cut(tab, error: -1)
      "cut" => driver.cut(tab)
      "reload" | "redraw" => {
        tab.set_storage_full(step == "redraw")
        tab.scroll_by(css(".colophon"), 0.0, 2000.0)
        tab.reload()
      }
      else => tab.click(step)
    }

    if step == "Start over" { tab.click("Clear it all") }
    screen.expect_all_in_view()
  }
}
