// The whole page, used as README.md shows and at random. Each part's own tests are beside it.
import test_tabs { BrowserTab, open_tab }
import ./driver { four_pieces, open_on, open_order, set_lines, text_of }
import ./helpers { job, size }

with test_tabs

fn follow_the_example(tab: BrowserTab) {
  expect text_of(tab, "#heading") == "How long is this board?"
  driver.answer(tab, "9")
  expect text_of(tab, "#headline").ends_with("too short") and text_of(tab, "#scrap") == `9"`
  right = size(text_of(tab, ".flag.right text").replace("Right: ", ""))
  tab.click("Try it again")
  driver.answer(tab, length.in_inches(right + 16))
  expect text_of(tab, ".diagnosis strong") == "That looks like counting from the wrong inch."
  expect text_of(tab, ".label") != "" and text_of(tab, "#scrap") == `10"`
  lesson = "Labels on: doesn't count toward mastery"
  for badge in [lesson, lesson, "Labels off: this one counts"] {
    tab.click("Next board")
    question = driver.asked(tab)
    expect text_of(tab, ".badge") == badge and (question.task, question.start_inch) == (:read, 0)
    driver.cut(tab)
  }

  expect text_of(tab, ".credit") == "The right inch: 1 of 3 notches."
}

test "the example in README.md runs as shown, on a new page and after Start over" {
  tab = open_tab("/")
  follow_the_example(tab)
  tab.click("Start over")
  tab.click("Clear it all")
  follow_the_example(tab)
}

test "random use never breaks the page" {
  set_time_limit(240s)
  tab = open_on(job(each(:read, :mark), "20 1/4", start: 1))
  tab.run_random_steps(40)
}

test "random use never breaks an order" {
  set_time_limit(240s)
  tab = open_order(four_pieces())
  if each(false, true) { set_lines(tab, "24 15/16, 36 3/4, 52 7/16, 68 3/8") }
  tab.run_random_steps(40)
}
