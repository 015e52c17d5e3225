// Reads a length that someone has typed, in any of the ways that it can be written.
import ./length { Length, foot, inch, longest }
import ./meaning { Ratio }
import ./tokens { Number, Token }

pub table Problem | advice: Str {
  blank           | "Type a length first."
  unreadable      | "That doesn't look like a length. Use feet and inches, as in 70 1/2 or 5' 10 1/2\"."
  foot_or_inch    | "Is that fraction of a foot or of an inch? Write it as in 5 1/4' or 5' 1/4\"."
  whole_or_top    | "Is that a whole number, or the top of the fraction? Write it as in 5 1/4 or 5/4."
  between_ticks   | "That falls between two ticks. The tape goes in sixteenths of an inch."
  too_long        | "That's longer than any tape in the yard."
}

// A number with or without a fraction, which doesn't have its unit yet.
type Amount { whole: Number = 0, top: Number = 0, bottom: Number = 1 }

spec fn Amount.exact(self) -> Ratio { Ratio { top: @whole * @bottom + @top, bottom: @bottom } }

pub fn parse(text: Str) -> Length fails Problem {
  claim never panics
  claim if not text.is_blank() and tokens.split(text) is some(all) and add_up(all) returns total {
    succeeds and result == total
  } else {
    fails
  }

  if text.is_blank() { fail Problem.blank }
  add_up(tokens.split(text) else fail Problem.unreadable)
}

fn add_up(all: [Token]) -> Length fails Problem {
  // A length is taken just when it comes to whole sixteenths and fits on a tape. Then its feet,
  // inches and fractions add up to exactly what was written, and it's never rounded.
  claim match meaning.in_inches(all) {
    _ if meaning.could_be_whole_or_top(all) => fails :whole_or_top
    none if meaning.could_be_either_unit(all) => fails :foot_or_inch
    none => fails :unreadable
    some(exact) if exact.bottom == 0 => fails :unreadable
    some(exact) if not exact.is_on_a_tick() => fails :between_ticks
    some(exact) if not exact.fits_a_tape() => fails :too_long
    some(exact) => succeeds and exact.is_sixteenths(result)
  }

  // "Fourteen half" is most likely 14 1/2, but in a yard "five quarter" is 5/4.
  for at in 1..all.size {
    if (all[at - 1], all[at]) is (:whole(top), :parts(bottom, true)) and top >= bottom {
      fail Problem.whole_or_top
    }
  }

  match all.find(:unit(:feet)) {
    none => to_sixteenths(Amount {}, inches_in(all))
    some(at) => to_sixteenths(amount_in(all[..at]), after_feet(all[at + 1..]))
  }
}

// Every length is read back from feet, inches and a fraction, however it's shared among the three
// and whatever the fraction's bottom. This doesn't rely on meaning.stet being right.
pub proof fn parts_add_up(
  size: Length,
  feet: Number,
  inches: Number,
  top: Number,
  bottom: Number,
  is_singular: Bool,
) {
  require bottom > 0 and (size - 192 * feet - 16 * inches) * bottom == 16 * top

  // As in 3' 5 3/8", and "three foot five and three eighths".
  spec wholes = [Token.whole(feet), :unit(:feet), :whole(inches)]
  spec in_figures = wholes + [:whole(top), :slash, :whole(bottom), :unit(:inches)]
  spec spelled = wholes + [:whole(top), :parts(bottom, is_singular)]
  claim add_up(in_figures) == size
  claim if top < bottom or not is_singular { add_up(spelled) == size }

  // As in 41 3/8, 331/8 and 41.375.
  claim if feet == 0 {
    add_up([:whole(inches), :whole(top), :slash, :whole(bottom)]) == size
  }

  claim if feet == 0 and inches == 0 {
    add_up([:whole(top), :slash, :whole(bottom)]) == size
      and add_up([:decimal(top, bottom)]) == size
  }

  // Each spelling means this one fraction of inches. Saying so spares the prover a long search.
  spec exact = Ratio { top: (12 * feet + inches) * bottom + top, bottom }
  prove exact.is_on_a_tick() and exact.fits_a_tape()
  prove meaning.in_inches(in_figures) == exact and meaning.in_inches(spelled) == exact
}

// Once a number has its unit, what's written after it can only add to it. The exception is a slash
// that comes next, since 1"/2 is half an inch. This doesn't rely on meaning.stet being right
// either.
pub proof fn nothing_is_taken_back(all: [Token]) {
  claim if all is [:whole(feet), :unit(:feet), ..] and add_up(all) returns total {
    total >= 192 * feet
  }

  claim if all is [:whole(inches), :unit(:inches), ..] and add_up(all) returns total {
    total >= 16 * inches or all.filter(token => token != :unit(:inches)) is [_, :slash, _]
  }
}

// A number before a singular word such as "half" is never shrunk to a few inches, since it's only
// taken as less than one. This doesn't rely on meaning.stet being right either.
pub proof fn a_singular_is_a_part_of_an_inch(number: Number, bottom: Number) {
  claim if add_up([:whole(number), :parts(bottom, true)]) returns total { total < 16 }
}

fn after_feet(rest: [Token]) -> Amount {
  match rest {
    [] => Amount {}
    [:and_after_feet, :whole(1), :parts(2, _)] => Amount { whole: 6 }  // "Three feet and a half".
    // "Three feet and a quarter" is 39 inches to most people, but 36 1/4 to many a carpenter.
    [:and_after_feet, :whole(_), :parts(2 | 4, _)] => fail Problem.foot_or_inch
    [:and_after_feet, :whole(_), :slash, :whole(2 | 4)] => fail Problem.foot_or_inch
    [:and_after_feet, ..] => inches_in(rest[1..])
    else => inches_in(rest)
  }
}

// The unit is optional, and may come before the fraction too, as in 5" 3/8.
fn inches_in(rest: [Token]) -> Amount {
  if rest.first() == :unit(:inches) { fail Problem.unreadable }
  number = rest.filter(token => token != :unit(:inches))

  // 14" half isn't fourteen halves.
  if number is [:whole(whole), :parts(bottom, _)] and rest is [_, :unit(:inches), ..] {
    return Amount { whole, top: 1, bottom }
  }

  amount_in(number)
}

fn amount_in(number: [Token]) -> Amount {
  claim if meaning.number(number) is some(exact) {
    succeeds and result.exact() == exact
  } else {
    fails Problem.unreadable
  }

  match number {
    [:whole(whole)] => Amount { whole }
    [:parts(bottom, _)] => Amount { top: 1, bottom }
    [:decimal(top, bottom)] => Amount { top, bottom }
    [:whole(top), :slash, :whole(bottom)] => Amount { top, bottom }
    [:whole(top), :parts(bottom, _)] => Amount { top, bottom }
    [:whole(whole), :whole(top), :slash, :whole(bottom)] => Amount { whole, top, bottom }
    [:whole(whole), :whole(top), :parts(bottom, _)] => Amount { whole, top, bottom }
    else => fail Problem.unreadable
  }
}

// The two are added before they're divided, since only their sum has to land on a tick.
fn to_sixteenths(feet: Amount, inches: Amount) -> Length {
  spec exact = meaning.together(feet.exact(), inches.exact())
  claim if exact.bottom == 0 {
    fails Problem.unreadable
  } else if not exact.is_on_a_tick() {
    fails Problem.between_ticks
  } else if not exact.fits_a_tape() {
    fails Problem.too_long
  } else {
    succeeds and exact.is_sixteenths(result)
  }

  top = feet.parts() * foot * inches.bottom + inches.parts() * inch * feet.bottom
  bottom = i128(feet.bottom) * inches.bottom
  if bottom == 0 { fail Problem.unreadable }
  if top % bottom != 0 { fail Problem.between_ticks }
  if top / bottom > longest { fail Problem.too_long }
  Int(top / bottom)
}

// The top of this amount as a single fraction, so 5 3/8 has 43.
fn Amount.parts(self) -> i128 { i128(@whole) * @bottom + @top }
