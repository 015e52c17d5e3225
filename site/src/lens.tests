test "a tick is found where it's drawn" (question: Question, window_width: u16) {
  lens = Panes(window_width).on_end(question.end())
  for tick in lens.ticks() { expect lens.tick_at(lens.x(tick)) == tick }
}

test "ticks are far enough apart to count, and both inch numbers show" (
  question: Question,
  trouble: Skill?,
  window_width: u16,
) {
  lens = Panes(window_width).zoomed(question.end(), trouble)
  inch_before = question.end() / 16 * 16
  expect lens.tick_width() >= 6.0
  expect lens.x(inch_before) >= 20.0 and lens.x(inch_before + 16) <= lens.width - 20.0
}
