// Splits a typed length into its numbers and units, however they're spelled.
import unicode

pub type Unit = feet | inches

// Nine digits are far more than any tape needs, and keep the arithmetic small.
pub type Number = Int where 0 <= it <= 999_999_999

pub type Token =
  | whole(Number)
  | decimal(top: Number, bottom: Number)
  | slash
  | parts(bottom: Number, is_singular: Bool)  // A word such as "eighth" or "eighths".
  | unit(Unit)
  | and_after_feet  // It's what tells "a foot and a half" from "one foot one half".

// Returns none if the text has something that's no part of a length.
pub fn split(text: Str) -> List<Token>? {
  all = join_suffixes(drop_fillers(words(text)))
  var tokens = List<Token>(), at = 0
  while at < all.size {
    if compound_number(tokens, all[at..]) is some(number) {
      tokens.push(:whole(number))
      at += if all[at + 1] == "-" { 3 } else { 2 }
      continue
    }

    // A dash joins the parts of a length, but before them it would be a minus sign.
    if all[at] == "-" and tokens.is_empty() { return none }
    if not add_word(edit tokens, all[at], all.get(at + 1) else "") { return none }
    at += 1
  }

  tokens
}

type Class = digit | letter | symbol

fn class_of(char: Char) -> Class {
  match char {
    '0'..='9' | '.' => :digit
    'a'..='z' => :letter
    else => :symbol
  }
}

// Returns the runs of digits, the runs of letters and the single symbols.
fn words(text: Str) -> List<Text> {
  chars = plain(text).char_list()
  var spaced = "", last = Class.symbol
  for at, typed in chars {
    // A point or a comma is a decimal point before a digit, and otherwise only punctuation.
    is_decimal = last != :letter and chars.get(at + 1) is some('0'..='9')
    char: Char = match typed {
      '.' if is_decimal => '.'
      ',' if is_decimal and last == :digit => '.'
      '.' | ',' => ' '
      else => typed
    }

    if class_of(char) != last or last == :symbol { spaced.push(' ') }
    spaced.push_char(char)
    last = class_of(char)
  }

  spaced.words().list().map(word => "{word}")
}

// Drops "of an" and dashes, so that each word is next to the ones that decide its meaning. A dash
// only matters as a minus sign, or in a number such as "forty-one".
fn drop_fillers(all: [Text]) -> List<Text> {
  var kept = List<Text>()
  for word in all {
    if word == "-" and kept is [.., last] and not tens.has(last) { continue }
    if word is "a" | "an" and kept is [_, .., "of"] { _ = kept.pop() } else { kept.push(word) }
  }

  kept
}

// Makes one word of "16ths", which is then read as "sixteenths" is. In "3/16ths" it adds nothing.
fn join_suffixes(all: [Text]) -> List<Text> {
  var joined = List<Text>()
  for word in all {
    if word is not "th" | "ths" | "nd" | "nds" or joined.is_empty() {
      joined.push(word)
    } else if joined is not [.., "/", _] {
      joined[joined.size - 1].add(if word.ends_with("s") { "ths" } else { "th" })
    }
  }

  joined
}

const respellings: List<(Text, Text)> = [
  ("\u{2044}", "/"),
  ("\u{2215}", "/"),
  ("''", "\""),
  ("thirty-second", "32nd"),
  ("thirty second", "32nd"),
  ("sixty-fourth", "64th"),
  ("sixty fourth", "64th"),
]

// Turns curly quotes, primes and ready-made fractions into what a plain keyboard would type.
fn plain(text: Str) -> Text {
  var spaced = "", was_raised = false
  for char in text.chars {
    // Without a space, a fraction's top would run into the whole inches before it.
    is_raised = char is '²' | '³' | '¹' | '⁰'..='⁹'
    if char is '¼'..='¾' | '⅐'..='⅟' or (is_raised and not was_raised) { spaced.push(' ') }
    was_raised = is_raised
    spaced.push_char(match char {
      '\u{2018}' | '\u{2019}' | '\u{2032}' | '\u{b4}' | '`' => '\''
      '\u{201c}' | '\u{201d}' | '\u{2033}' => '"'
      '\u{2010}'..='\u{2014}' => '-'
      else => char
    })
  }

  var ascii = unicode.nfkc(spaced).lower_ascii()
  for (from, to) in respellings { ascii = ascii.replace(from, to) }

  ascii
}

// Returns false for a word that means nothing here.
fn add_word(edit tokens: List<Token>, word: Str, next: Str) -> Bool {
  if word is "and" | "&" and tokens is [.., :unit(:feet)] { tokens.push(:and_after_feet) }
  match word {
    // "Two and half" isn't two halves.
    "and" | "plus" | "+" | "&" => if token_for(next) is some(:parts(_, _)) {
      tokens.push(:whole(1))
    }
    "a" | "an" => if article_means_one(tokens, next) { tokens.push(:whole(1)) }
    "-" => {}
    else => tokens.push(token_for(word) else return false)
  }

  true
}

// It does in "a foot" and "five and a half", but not in "half an inch" or "a 1/2 inch".
fn article_means_one(before: [Token], next: Str) -> Bool {
  if before is [.., :parts(_, _)] | [.., :decimal(_, _)] | [.., :slash, _] { return false }
  token_for(next) is not some(:whole(_) | :decimal(_, _))
}

fn token_for(word: Str) -> Token? {
  is_singular = not word.ends_with("s")
  figures = word.strip_suffix(if is_singular { "th" } else { "ths" }) else ""
  if digits(figures) is some(bottom) { return :parts(bottom, is_singular) }
  match word {
    "/" => :slash
    "'" | "f" | "ft" | "foot" | "feet" => :unit(:feet)
    "\"" | "in" | "ins" | "inch" | "inches" => :unit(:inches)
    "half" | "halves" => :parts(2, is_singular)
    "quarter" | "quarters" | "fourth" | "fourths" => :parts(4, is_singular)
    "eighth" | "eighths" => :parts(8, is_singular)
    "sixteenth" | "sixteenths" => :parts(16, is_singular)
    else => if spelled_number(word) is some(number) { :whole(number) } else { numeral(word) }
  }
}

fn numeral(word: Str) -> Token? {
  // Figures are read in base ten, and nothing is dropped from a number that's too long.
  claim if result is some(:whole(number)) { word.parse_digits(10) == some(number) }

  (whole, some(after_point)) = word.cut('.') else return :whole(try digits(word))
  decimals = after_point.trim_end_chars(ascii_set("0"))
  :decimal(try digits("0{whole}{decimals}"), try digits("1" + "0".repeat(decimals.size)))
}

fn digits(text: Str) -> Number? { Number.of(try text.parse_digits(10)) }

const ones: List<Text> = [
  "zero", "one", "two", "three", "four", "five", "six", "seven", "eight", "nine", "ten", "eleven",
  "twelve", "thirteen", "fourteen", "fifteen", "sixteen", "seventeen", "eighteen", "nineteen",
]

const tens: List<Text> = [
  "twenty", "thirty", "forty", "fifty", "sixty", "seventy", "eighty", "ninety",
]

fn spelled_number(word: Str) -> Number? {
  Number.of(ones.find(word) else (20 + 10 * try tens.find(word)))
}

// Reads a number such as "forty-one" or "forty one" from the start of some words.
fn compound_number(before: [Token], words: [Text]) -> Number? {
  [first, second, ..] = words else return none
  if not tens.has(first) { return none }

  // In "forty three eighths", the three belongs to the eighths. So does the forty, if the whole
  // number has been given already.
  third = words.get(2) else ""
  has_whole = before.last_where(token => token != :unit(:inches)) is some(:whole(_))
  if token_for(third) is some(:parts(_, _)) and not has_whole { return none }
  last_digit = try ones[..10].find(if second == "-" { third } else { second })
  Number.of(try spelled_number(first) + last_digit)
}
