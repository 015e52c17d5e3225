// Opens the page on a chosen question, and reads its drawings as a person would.
import json
import test_tabs { BrowserTab, css, open_blank_tab, wait }
import ./drill { Drill }
import ./helpers { job, size }
import ./length
import ./order { Item, Order }
import ./question { Question, Saw }
import ./slips { Skill }

pub fn open_on(question: Question, skill: Skill = :whole_inch) -> BrowserTab {
  open_drill(Drill(:single(question), skill: skill))
}

// Opens a new drill on a board of 14 13/16".
pub fn open_new() -> BrowserTab { open_drill(helpers.opening()) }

pub fn open_drill(drill: Drill) -> BrowserTab { open_saved(json.encode(drill)) }

pub fn open_saved(saved: Str) -> BrowserTab {
  tab = open_blank_tab()
  tab.store(:local, "drill", saved)
  tab.visit("/")
  tab
}

// What a screen reader is told of the pencil, or of the board if there's no pencil.
fn description(tab: BrowserTab) -> Text {
  bench = css(".bench")
  tab.attribute(bench, "aria-valuetext")
    else tab.attribute(bench, "aria-label")
    else panic("the bench is described")
}

// The question on the page, which isn't the saved one if the browser can't save.
pub fn asked(tab: BrowserTab) -> Question {
  heading = text_of(tab, "#heading")
  picture = description(tab)
  start_inch = start_inch_of(tab)
  if heading.starts_with("Mark") {
    return job(
      :mark,
      between(heading, "piece ", " long"),
      start: start_inch,
      is_in_feet: heading.has('\''),
    )
  }

  saw = Saw.all.first_where(saw => heading.contains("add {length.in_inches(saw.kerf)}"))
  ticks = picture.cut(' ').0.to_int() else panic("a picture starts with its ticks")
  Question {
    task: if saw is some(named) { :add_saw(named) } else { :read },
    piece: size(between(picture, "past ", ",")) + ticks - 16 * start_inch,
    start_inch,
    is_in_feet: picture.has('F'),
  }
}

fn start_inch_of(tab: BrowserTab) -> Int {
  between(description(tab), "starts at the ", ".").to_int() else 0
}

fn between(text: Str, before: Str, after: Str) -> Text {
  (text.cut_text(before).1 else panic("no {before} in {text}")).cut_text(after).0
}

// Answers whatever is asked, with a length that's `error` sixteenths too long. On an order, that's
// the last piece.
pub fn cut(tab: BrowserTab, error: Int = 0) {
  if ordered(tab) is some(order) { return fill(tab, order, error) }
  question = asked(tab)
  ticks = question.right_answer() + error
  if question.task != :mark { return answer(tab, "{ticks}/16") }

  // No line is left over from an earlier question.
  expect tab.name_of(css(".bench")) == "Pencil" and pencil_place(tab) == 0
  move_pencil(tab, ticks)
  tab.click("Cut it")
}

pub fn answer(tab: BrowserTab, text: Str) {
  tab.type("Length", text)
  tab.click("Cut it")
}

pub fn text_of(tab: BrowserTab, selector: Str) -> Text { tab.texts(css(selector)).join(" | ") }

// Opens the cut list, and reads its rows.
pub fn cut_list(tab: BrowserTab) -> List<Text> {
  tab.click("Cut list")
  tab.texts(css(".panel tbody tr"))
}

pub fn middle_of(tab: BrowserTab, target: Str) -> F64 {
  box = tab.bounding_box(target)
  box.x + box.width / 2.0
}

// How many sixteenths `x` is past a number in the large close-up, going by where that number and
// the next are printed.
pub fn ticks_past(tab: BrowserTab, number: Int, x: F64) -> F64 {
  from = middle_of(tab, css("#end .numeral", text: "{number}"))
  to = middle_of(tab, css("#end .numeral", text: "{number + 1}"))
  ((x - from) / (to - from) * 160.0).round() / 10.0
}

pub fn open_order(order: Order, notches: Int = 0) -> BrowserTab {
  open_drill(helpers.on_order(order, notches: notches))
}

// The order that's waiting on the page, if there is one.
pub fn ordered(tab: BrowserTab) -> Order? {
  pieces = tab.texts(css(".pieces b"))
  if pieces.is_empty() { return none }
  heading = text_of(tab, "#heading")
  Order {
    saw: Saw.all.first_where(saw => heading.contains(saw.title)) else panic("an order names a saw"),
    items: pieces.map(piece => Item { piece: size(piece), is_in_feet: piece.has('\'') }),
    start_inch: start_inch_of(tab),
  }
}

// How far the pencil is from the board's start.
pub fn pencil_place(tab: BrowserTab) -> Int {
  tab.attribute(css(".bench"), "aria-valuenow")?.to_int() else panic("there's no pencil")
}

// Where the pencil is on the tape, such as "2 ticks past 10".
pub fn pencil_position(tab: BrowserTab) -> Text {
  expect tab.attribute(css(".bench"), "aria-valuetext") is not none
  description(tab).cut(',').0
}

// Moves the pencil by keys, to this far from the board's start.
pub fn move_pencil(tab: BrowserTab, place: Int) {
  now = pencil_place(tab)
  ticks = (place - now).abs()
  keys = if place > now { ["pageup", "up", "right"] } else { ["pagedown", "down", "left"] }
  for at, presses in [ticks / 96, ticks % 96 / 16, ticks % 16] {
    for _ in 0..presses { tab.press_in(css(".bench"), keys[at]) }
  }
}

// Sets lines at these positions on the tape, such as "14 3/8, 35".
pub fn set_lines(tab: BrowserTab, positions: Str) {
  for at, line in helpers.lines_at(ordered(tab) else panic("no order"), positions) {
    place = line else return
    tab.press_in(css(".bench"), "{at + 1}")
    move_pencil(tab, place)
  }
}

fn fill(tab: BrowserTab, order: Order, error: Int) {
  var from = 0
  for at, item in order.items {
    tab.press_in(css(".bench"), "{at + 1}")
    move_pencil(tab, from + item.piece + (if at == order.items.size - 1 { error } else { 0 }))
    from += item.piece + order.saw.kerf
  }

  tab.click("Cut them")
}

pub fn cut_at(tab: BrowserTab, positions: Str) {
  set_lines(tab, positions)
  tab.click("Cut them")
}

pub fn four_pieces() -> Order {
  helpers.order_of(:beam, ["1' 2 15/16", "11 13/16", "1' 3 11/16", "15 15/16"], start: 10)
}

// How far the middle of the target is from the left of a picture that it's in.
pub fn x_in(tab: BrowserTab, picture: Str, target: Str) -> F64 {
  middle_of(tab, target) - tab.bounding_box(css(picture)).x
}

// Presses a picture at the first of these points, and lets go at the last.
pub fn stroke(tab: BrowserTab, picture: Str, points: [(F64, F64)], is_touch: Bool = false) {
  for at, (x, y) in points {
    if not is_touch {
      tab.point_at(css(picture), x, y)
      if at == 0 { tab.pointer_down() }
    } else if at == 0 {
      tab.finger_down(css(picture), x, y)
    } else {
      tab.finger_move(css(picture), x, y)
    }
  }

  if is_touch { tab.finger_up() } else { tab.pointer_up() }
}

// Points at this tick of the large close-up, going by where its inch and the next are printed.
pub fn press_tick(tab: BrowserTab, whole: Int, ticks: F64) {
  from = x_in(tab, "#end", css("#end .numeral", text: "{whole}"))
  to = x_in(tab, "#end", css("#end .numeral", text: "{whole + 1}"))
  stroke(tab, "#end", [(from + (to - from) * ticks / 16.0, 100.0)])
}

// None of the words in this part of the page reach outside it, or over each other.
pub fn is_legible(tab: BrowserTab, part: Str, words: Str = "text") -> Bool {
  pane = tab.bounding_box(css(part))
  boxes = tab.bounding_boxes(css("{part} :is({words})"))
  for at, box in boxes {
    if box.x < pane.x or box.x + box.width > pane.x + pane.width { return false }
    for other in boxes[..at] {
      across = min(box.x + box.width, other.x + other.width) - max(box.x, other.x)
      down = min(box.y + box.height, other.y + other.height) - max(box.y, other.y)
      if across > 0.5 and down > 2.0 { return false }
    }
  }

  true
}
