import ./helpers { band_order, cut_at, job, size }

fn tried(work: Work, answer: List<Length>) -> Entry {
  Entry { number: 1, work, answer, had_labels: false }
}

test "on a saw question the right answer reaches past the line, by the saw's width" {
  entry = tried(:single(job(:add_saw(:chop), "20 1/4", start: 1)), [size("20")])
  expect entry.deciding_extent() == Extent {
    start: size("1"),
    right_line: size("21 1/4"),
    right_end: size("21 3/8"),
    given_end: size("21"),
  }
}

test "a later piece starts past his own cut before it, even one that's out of place" {
  entry = tried(:order(band_order()), cut_at(band_order(), "15 1/4, 30 15/16"))
  expect entry.deciding_piece() == 0
  expect entry.extent(1) == Extent {
    start: size("15 5/16"),
    right_line: size("31 15/16"),
    right_end: size("31 15/16"),
    given_end: size("30 15/16"),
  }
}
