test "every way of writing 41 3/8 inches is the same length" {
  text = each(
    "41 3/8",
    `41 3/8"`,
    "41-3/8",
    "41 + 3/8",
    "  41   3 / 8  ",
    "41 6/16",
    "41 12/32",
    "331/8",
    "662/16",
    "40 11/8",
    "41.375",
    "41,375",
    "041.37500000000000",
    "41 3/8 in.",
    "41 3/8ths",
    "41 and 6 16ths",
    "41 and 3/8 INCHES",
    `41" 3/8`,
    "41 3/8''",
    "41⅜",
    "41 ⅜",
    "41³\u{2044}₈",
    `3' 5 3/8"`,
    `3'-5 3/8"`,
    "3'5-3/8",
    "3ft5.375in",
    "3 ft. 5 3/8 in.",
    "3ft.5 3/8",
    "3F 5 3/8",
    "3 feet, 5 3/8 inches",
    "3',5 3/8",
    "2' 17 3/8",
    "3\u{2019} 5 3/8\u{201d}",
    "3\u{2032}5⅜\u{2033}",
    "41\u{a0}3/8",
    "41\u{2013}3/8",
    "forty-one and three eighths",
    "forty one and three-eighths inches",
    "three foot five and six sixteenths",
    "41 inches and 3/8 of an inch",
  )
  expect parse(text) == 662
}

test "feet can have a fraction of their own" {
  text = each("1.5'", "1 1/2 ft", "1½ feet", "a foot and a half", "one and a half feet", "3/2 f")
  expect parse(text) == 18 * 16
}

test "only the sum of the feet and the inches has to land on a tick" {
  expect parse(each("3.1 ft 0.8 in", `3 1/10' 4/5"`)) == 38 * 16
  expect parse("3.1 ft 0.7 in") fails Problem.between_ticks
}

test "the largest numbers that can be typed are still added exactly" {
  expect parse("1 999999999/999999999' 999999998/999999998") == 25 * 16
  expect parse("999999999 999999999/999999999' 999999999 0/999999998") fails Problem.too_long
}

test "a fraction can stand alone" {
  expect parse(
    each("1/2", ".5", "0.5", "½", "half an inch", "a half", "one half inch", "0' 0 8/16")
  ) == 8
}

test "a fraction after feet is of an inch" {
  expect parse(each(`3' 1/2"`, "3' 1/2", "three feet and half an inch")) == 36 * 16 + 8
}

test "a fraction after feet isn't taken in the wrong unit" {
  expect parse("two feet one half") == 24 * 16 + 8

  // These could be of a foot or of an inch.
  expect parse(each("a foot and a quarter", "a foot and a 1/2")) fails Problem.foot_or_inch
}

test "a fraction after feet is of an inch, unless it could be of a foot" {
  (feet, joint) = (each(1, 3), each("", "-", ",", "and", "&", "plus", "+"))
  (ticks, spellings): (Int, List<Text>) = each(
    (8, ["1/2", "a 1/2", "½", "2/4", "half", "a half", "one half", "two quarters"]),
    (4, ["1/4", "a 1/4", "quarter", "a quarter", "one fourth", "1 4th"]),
    (12, ["3/4", "three quarters"]),
    (6, ["3/8", "three eighths"]),
    (1, ["1/16", "a sixteenth"]),
  )
  (of_an_inch, of_a_foot) = (feet * 192 + ticks, feet * 192 + ticks * 12)

  // People speak of halves and quarters of a foot, but not of eighths.
  may_be_feet = joint is "and" | "&" and ticks % 4 == 0
  for spelling in spellings {
    text = "{feet} ft {joint} {spelling}"
    expect parse("{text} inch") == of_an_inch
    if not may_be_feet {
      expect parse(text) == of_an_inch
    } else if spelling.ends_with("half") {
      expect parse(text) == of_a_foot
    } else {
      expect parse(text) fails Problem.foot_or_inch
    }
  }
}

test "a spelled number gives its last word to the fraction that follows" {
  expect parse(each("forty three eighths", "forty three-eighths")) == 40 * 16 + 6
  expect parse("forty-three eighths") == 43 * 2
  expect parse(each("five and a half", "five and half")) == 88
}

test "after the whole inches, a fraction's top needs no hyphen" {
  text = each(
    "fourteen and twenty six thirty-seconds",
    "fourteen and fifty two sixty-fourths",
    "one foot two and twenty six thirty-seconds",
  )
  expect parse(text) == 14 * 16 + 13
  expect parse("fourteen and twenty five thirty-seconds") fails Problem.between_ticks
  expect parse("twenty six thirty-seconds") == 20 * 16 + 3
  expect parse("fifty nine quarters") == 52 * 16 + 4
}

test "an article beside a fraction isn't another one" {
  expect parse(each("a 1/2 inch", "1/2 an inch", "0.5 an inch", "a one-half inch")) == 8
  expect parse(each("14 and a 1/2", "14 inches and a 1/2")) == 14 * 16 + 8
  expect parse("3 feet and a 1/2 inch") == 36 * 16 + 8
  expect parse(each("1/2 a foot", "half a foot")) == 6 * 16
  expect parse("a foot and an inch") == 13 * 16
}

test "words can be joined by dashes" {
  expect parse(each("fourteen-and-half", "14-and-a-1/2")) == 14 * 16 + 8
  expect parse(each("a-1/2 inch", "one-half-of-an-inch")) == 8
}

test "a number that has its unit isn't the top of the fraction after it" {
  expect parse(each(`14" half`, "14 inches, half inch", "1' 2 in half")) == 14 * 16 + 8
  expect parse("14 halves of an inch") == 7 * 16
  expect parse("14 half inches") fails Problem.whole_or_top
}

test "a singular fraction word is read as ever, if its top makes less than an inch" {
  expect parse("three quarter") == 12
  expect parse("14 three quarter") == 14 * 16 + 12
  expect parse("14 sixteenth") == 14
  expect parse(each("forty three eighths", "forty three eighth")) == 40 * 16 + 6
  expect parse(each("three quarter foot", "a half foot 3")) == 9 * 16
  expect parse("three half feet") fails Problem.whole_or_top
}

test "8ths are read just as eighths are" {
  expect parse(each("5 and 16th", "5 and a 16th", "5 and sixteenth")) == 5 * 16 + 1
  expect parse(each("forty three 8ths", "forty three-8ths")) == 40 * 16 + 6
  expect parse("forty-three 8ths") == 43 * 2
}

test "thirty-seconds and sixty-fourths can be spelled out" {
  expect parse(each("four sixty-fourths", "four sixty fourths", "two thirty-seconds")) == 1
  expect parse("41 and twenty-four sixty-fourths") == 662
}

test "every length on the tape reads back from each of its spellings" {
  set_time_limit(120s)
  for size in 0..=8 * foot {
    (whole, ticks) = (size / 16, size % 16)
    spellings = [
      length.in_inches(size),
      length.in_feet(size),
      "{size}/16",
      "{whole}-{ticks * 2}/32",
      "{whole}.{(ticks * 625).zero_pad(4)}",
      "{whole / 12} ft {whole % 12} {ticks}/16 in",
    ]
    for spelling in spellings { expect parse(spelling) == size }
  }
}

// These words are typed out afresh, so that a slip in the reader's own lists would show.
fn in_words(number: Int, joint: Str) -> Text {
  small = """
    zero one two three four five six seven eight nine ten eleven twelve thirteen fourteen fifteen
    sixteen seventeen eighteen nineteen
    """
  if number < 20 { return small.words().list()[number] }
  tens = "twenty thirty forty fifty sixty seventy eighty ninety".words().list()[number / 10 - 2]
  if number % 10 == 0 { tens } else { tens + joint + in_words(number % 10, joint) }
}

test "every whole number of inches up to 99 is read from words" {
  (joint, number) = (each("-", " "), each(0..100))
  expect parse("{in_words(number, joint)} inches") == number * 16
}

test "every fraction is read in each of its terms, after each way of giving the inches" {
  set_time_limit(120s)
  (bottom, name, suffix) = each(
    (2, "halves", "nds"),
    (4, "quarters", "ths"),
    (4, "fourths", "ths"),
    (8, "eighths", "ths"),
    (16, "sixteenths", "ths"),
    (32, "thirty-seconds", "nds"),
    (64, "sixty-fourths", "ths"),
  )
  inches = each("40 ", "40-", `40" `, "3' 4 ", "forty and ", "three foot four and ", "40 in. + ")
  for ticks in 1..16 {
    if ticks * bottom % 16 != 0 { continue }
    top = ticks * bottom / 16
    spellings = [
      "{top}/{bottom}",
      "{top}/{bottom}{suffix}",
      "{top} {bottom}{suffix}",
      "{top} {name}",
      "{in_words(top, "-")} {name}",
      "{in_words(top, "-")}-{name} of an inch",
    ]
    for spelling in spellings { expect parse(inches + spelling) == 40 * 16 + ticks }
  }
}

test "two words before a fraction word are its top, unless the first can be the whole inches" {
  set_time_limit(120s)
  (bottom, name) = each(
    (4, "quarters"),
    (16, "sixteenths"),
    (32, "thirty-seconds"),
    (32, "32nds of an inch"),
    (64, "sixty fourths"),
  )
  (before, inches, has_whole_inches) = each(
    ("", 0, false),
    ("one foot ", 12, false),
    ("1' and ", 12, false),
    ("14 ", 14, true),
    ("zero and ", 0, true),
    ("twenty ", 20, true),
    ("twenty-", 20, true),
    ("forty one and a ", 41, true),
    ("fourteen inches, ", 14, true),
    (`14" + `, 14, true),
    ("one foot two and ", 14, true),
  )
  for top in 21..100 {
    if top % 10 == 0 { continue }
    text = "{before}{in_words(top, " ")} {name}"
    (whole, rest) = if has_whole_inches { (0, top) } else { (top - top % 10, top % 10) }
    if rest * 16 % bottom == 0 {
      expect parse(text) == (inches + whole) * 16 + rest * 16 / bottom
    } else {
      expect parse(text) fails Problem.between_ticks
    }
  }
}

test "a number before a singular fraction word is never taken for a top that makes an inch" {
  set_time_limit(240s)
  (bottom, singular, plural) = each(
    (2, "half", "halves"),
    (4, "quarter", "quarters"),
    (4, "Fourth", "Fourths"),
    (8, "eighth", "eighths"),
    (8, "8th", "8ths"),
    (16, "sixteenth", "sixteenths"),
    (16, "16th", "16ths"),
    (32, "thirty-second", "thirty-seconds"),
    (32, "32nd", "32nds"),
    (64, "sixty fourth", "sixty fourths"),
  )
  (before, inches) = each(("", 0), ("14 ", 14), ("3 ft ", 36), ("3 ft 5 and ", 41))
  for top in 1..100 {
    if top * 16 % bottom != 0 { continue }
    exact = inches * 16 + top * 16 / bottom
    for number in ["{top} ", "{top}-", "{in_words(top, "-")} "] {
      if number + singular == "sixty Fourth" { continue }  // That's the name of a sixty-fourth.
      for unit in ["", " inches"] {
        expect parse(before + number + plural + unit) == exact
        text = before + number + singular + unit
        if top < bottom {
          expect parse(text) == exact
        } else {
          expect parse(text) fails Problem.whole_or_top
        }
      }
    }
  }
}

test "any of a length's spaces can be a dash" (dashes: u16) {
  set_time_limit(120s)
  wholes = [("", 0), ("fourteen and", 14), ("21 in and", 21), ("two foot one +", 25)]
  fractions = [
    ("half", 8),
    ("a half", 8),
    ("a 1/2", 8),
    ("three quarters", 12),
    ("an 8th", 2),
    ("5 16ths", 5),
    ("two thirty seconds", 1),
  ]
  for (whole, inches) in wholes {
    for (part, ticks) in fractions {
      for unit in ["", "inch", "of an inch"] {
        var text = ""
        for at, word in "{whole} {part} {unit}".words().list() {
          if at > 0 {
            text.add(if (dashes >> at) % 2 == 1 { "-" } else { " " })
          }

          text.add(word)
        }

        expect parse(text) == inches * 16 + ticks
      }
    }
  }
}

test "what isn't a length is refused, with the reason" {
  expect parse("  ") fails Problem.blank
  expect parse(each("41.4", "41 1/3", "41 1/32")) fails Problem.between_ticks
  expect parse("100'") == 19_200
  expect parse("100' 1/16") fails Problem.too_long
}

test "nonsense is unreadable" {
  text = each(
    "abc",
    "-5",
    "41 3",
    "3/",
    "/8",
    "1/0",
    "1/2/3",
    "4.1.3",
    "3' 4'",
    `5" 3'`,
    `5" 3"`,
    `"5`,
    "'",
    ".",
    "and",
    "105 cm",
    "99999999999999999999",
  )
  expect parse(text) fails Problem.unreadable
}

test "no text makes the reader panic" (text: Text) {
  _ = parse(text) catch _ { return }
}
