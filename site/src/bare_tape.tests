// No claim says what a view draws, so these look for help on the page itself.
import test_tabs { BrowserTab, css, wait }
import ./drill { Purpose, waiting_on }
import ./driver { open_drill, open_on, text_of }
import ./helpers { job }
import ./slips { Skill }

with test_tabs

// All that a bare bench may have on it. This lists what's allowed, so that it catches new help too.
const bare_parts =
  "div, svg, g, defs, defs *, .caption, .board, [fill='url(#grain)'], .blade, .shadow, .shine, "
    + ".hook, .rivet, .case, .hub, .tick, .inch, .numeral, .feet, #overview > text, .beam, .frame, "
    + ".handle *, .pencil-line *, .pencil-wood, .pencil-lead, .pencil-paint"

fn has_help(tab: BrowserTab) -> Bool { tab.count(css(".bench :not({bare_parts})")) > 0 }

// A bare tape's ticks are 11 pixels apart in a test's window.
fn is_zoomed(tab: BrowserTab) -> Bool { (tick_x(tab, 2) - tick_x(tab, 1)).round() != 11.0 }

fn tick_x(tab: BrowserTab, nth: Int) -> F64 {
  path = tab.attribute(css("#end .tick:nth-of-type({nth})"), "d") else panic("a tick is a path")
  path.words().list()[1].to_float() else panic("a path starts at a point")
}

test "on every task and skill, a question that counts shows only its words and a bare tape" {
  set_time_limit(240s)
  typing = `Write it your way: 70 1/2, 70 8/16, 70.5 or 5' 10 1/2"`
  (question, heading, setting, keys) = each(
    (
      job(:read, "20 5/16", start: 3),
      "How long is this board?",
      "A customer wants another just like it. It'll be cut to the length that you give.",
      typing,
    ),
    (
      job(:read, "20 5/16", is_in_feet: true),
      "How long is this board?",
      "This tape counts in feet and inches. A red 2F means two feet.",
      typing,
    ),
    (
      job(:mark, "20 5/16", start: 3, is_in_feet: true),
      `Mark a piece 1' 8 5/16" long.`,
      "Drag the pencil along the whole board, then set it on a tick in the close-up.",
      "With keys: left and right move a tick, up and down move an inch, and Enter cuts.",
    ),
    (
      job(:add_saw(:chop), "20 5/16", start: 3),
      `Measure to the line, and add 1/8" for the saw.`,
      "The chop saw cuts just past the line. How much board do the piece and the cut use up?",
      typing,
    ),
  )
  tie = "That miss had more than one explanation. Do this one your usual way, and it'll show which."
  (purpose, header, buttons) = each(
    (Purpose.practice, "{heading} {setting}", "Cut it Show labels"),
    (Purpose.recheck, "Labels off: this one counts {heading} {setting}", "Cut it Show labels"),
    (Purpose.tiebreak, "Tiebreak {heading} {tie}", "Cut it"),
  )
  for skill in Skill.all {
    tab = open_drill(waiting_on(:single(question), skill, purpose: purpose))
    wait(1s)
    expect not has_help(tab) and not is_zoomed(tab)
    expect text_of(tab, ".job") == "Cut 1 {header} {text_of(tab, ".bench")} {buttons} {keys}"
    tab.close()
  }
}

test "on every task and skill, asking for labels brings them and gives up the notch" {
  set_time_limit(240s)
  question = job(each(:read, :mark, :add_saw(:chop)), "2 1/16", start: 3)
  tab = open_on(question, skill: Skill.all[each(0..6)])
  tab.click("Show labels")
  wait(1s)
  expect has_help(tab) and is_zoomed(tab)
  driver.cut(tab)
  wait(1s)
  expect tab.count(css("#end .label")) > 0 and tab.count(css(".earned")) == 0
  expect text_of(tab, ".credit") == "The labels were on, so that one doesn't count toward mastery."

  // The next question is bare from its first frame.
  tab.click("Next board")
  expect not has_help(tab) and not is_zoomed(tab)
}

// What's on the bench, and where its moving parts are.
fn layout(tab: BrowserTab) -> (Text, Int, List<Text>) {
  moving = [(".handle", "transform"), (".pencil-line", "transform"), (".frame ~ .frame", "x")]
  pixels =
    moving.map(((part, name)) => tab.attribute(css(part), name) else panic("it has no place"))
  (text_of(tab, ".bench"), tab.count(css(".bench *")), pixels)
}

test "the bench doesn't give away where a mark belongs, even for a frame" {
  set_time_limit(120s)
  benches = ["1 1/16", "3 9/16", "41 3/8"].map(piece => {
    tab = open_on(job(:mark, piece, start: 1))
    at_first = layout(tab)
    wait(1s)
    settled = layout(tab)
    tab.close()
    (at_first, settled)
  })

  expect benches.all(bench => bench == benches[0])
}

test "an order that counts shows his lines, and no lengths, totals or cuts" {
  set_time_limit(120s)
  purpose = each(Purpose.practice, Purpose.recheck, Purpose.tiebreak)
  tab = open_drill(waiting_on(:order(helpers.order_a()), :saw, purpose: purpose))
  driver.set_lines(tab, "14 3/8, 35, 46 7/16")
  wait(1s)
  expect tab.count(css(".bench :not({bare_parts}, .line, .knob *)")) == 0 and not is_zoomed(tab)
  expect tab.count(css(".line")) == 3 and text_of(tab, ".knob") == "3 | 1 | 2"

  // The only measures are those of the order itself.
  expect text_of(tab, ".job").split('"').list().size == 5
  expect text_of(tab, ".caption") == "Start | Line 3"
}
