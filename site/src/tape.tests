test "halves, quarters, eighths and sixteenths each have their own size of tick" {
  half_inch: List<Int> = [10, 16, 10, 22, 10, 16, 10]
  expect List.filled_by(16, tick => tick_size(tick)) == [30] + half_inch + [28] + half_inch
}
