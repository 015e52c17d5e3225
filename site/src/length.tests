test "fractions are in lowest terms" {
  expect [1, 2, 4, 6, 8, 12, 15].map(ticks => fraction(ticks))
    == ["1/16", "1/8", "1/4", "3/8", "1/2", "3/4", "15/16"]
}

test "a length in inches leaves out the parts that are zero" {
  expect [0, 3, 16, 662].map(length => in_inches(length)) == [`0"`, `3/16"`, `1"`, `41 3/8"`]
}

test "a length in feet leaves out the parts that are zero" {
  expect [0, 191, 192, 200, 662].map(length => in_feet(length))
    == [`0"`, `11 15/16"`, "1'", `1' 1/2"`, `3' 5 3/8"`]
}
