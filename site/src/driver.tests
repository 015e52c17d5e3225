// Opens the page on a chosen question, and reads its drawings as a person would.
import json
import test_tabs { BrowserTab, css, open_blank_tab, wait }
import ./drill { Drill }
import ./question { Question }
import ./slips { Skill }

pub fn open_on(question: Question, skill: Skill = :whole_inch) -> BrowserTab {
  open_saved(json.encode(Drill(question: question, skill: skill)))
}

pub fn open_saved(saved: Str) -> BrowserTab {
  tab = open_blank_tab()
  tab.store(:local, "drill", saved)
  tab.visit("/")
  tab
}

pub fn asked(tab: BrowserTab) -> Question {
  saved = json.try_decode<Drill>(tab.stored(:local, "drill") else return Drill().question)
  saved?.question else panic("the saved drill can't be read")
}

// Answers whatever is asked, with a length that's `error` sixteenths too long.
pub fn cut(tab: BrowserTab, error: Int = 0) {
  question = asked(tab)
  size = question.right_answer() + error
  if question.task != :mark { return answer(tab, "{size}/16") }
  for (key, presses) in [("pageup", size / 96), ("up", size % 96 / 16), ("right", size % 16)] {
    for _ in 0..presses { tab.press_in("Pencil", key) }
  }

  tab.click("Cut it")
}

pub fn answer(tab: BrowserTab, text: Str) {
  tab.type("Length", text)
  tab.click("Cut it")
}

pub fn text_of(tab: BrowserTab, selector: Str) -> Text { tab.texts(css(selector)).join(" | ") }

pub fn middle_of(tab: BrowserTab, target: Str) -> F64 {
  box = tab.bounding_box(target)
  box.x + box.width / 2.0
}

// How many sixteenths `x` is past a number in the large close-up, going by where that number and
// the next are printed.
pub fn ticks_past(tab: BrowserTab, number: Int, x: F64) -> F64 {
  from = middle_of(tab, css("#end .numeral", text: "{number}"))
  to = middle_of(tab, css("#end .numeral", text: "{number + 1}"))
  ((x - from) / (to - from) * 160.0).round() / 10.0
}
