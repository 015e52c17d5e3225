// Lengths, which are always whole sixteenths of an inch, and how the page writes them.

pub const inch = 16
pub const foot = 12 * inch

// The longest tapes in a yard run to 100 feet.
pub const longest = 100 * foot

pub type Length = Int where 0 <= it <= longest

// The part of a length that's past its last whole inch.
pub type Ticks = Int where 0 <= it < inch

// Writes ticks as a fraction in lowest terms, so 6 is "3/8".
pub fn fraction(ticks: Ticks) -> Text {
  var top: Int = ticks, bottom = inch
  while top % 2 == 0 and bottom > 1 {
    top /= 2
    bottom /= 2
  }

  "{top}/{bottom}"
}

// Writes a length such as 41 3/8".
pub fn in_inches(length: Int) -> Text {
  require length >= 0

  (whole, ticks) = (length / inch, length % inch)
  if ticks == 0 { return "{whole}\"" }
  if whole == 0 { "{fraction(ticks)}\"" } else { "{whole} {fraction(ticks)}\"" }
}

// Writes a length such as 3' 5 3/8".
pub fn in_feet(length: Int) -> Text {
  require length >= 0

  (feet, rest) = (length / foot, length % foot)
  if feet == 0 { return in_inches(rest) }
  if rest == 0 { "{feet}'" } else { "{feet}' {in_inches(rest)}" }
}
