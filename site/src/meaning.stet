// What a written length means, as an exact number of inches. The reader in written.stet is proved
// to agree with this. It shares none of the reader's code or constants, and never runs.
import ./tokens { Token }

pub spec data Ratio { top: Int, bottom: Int = 1 }

pub spec fn Ratio.is_on_a_tick(self) -> Bool { @bottom != 0 and 16 * @top % @bottom == 0 }

pub spec fn Ratio.fits_a_tape(self) -> Bool { @top <= 100 * 12 * @bottom }

pub spec fn Ratio.is_sixteenths(self, count: Int) -> Bool { count * @bottom == 16 * @top }

// A length is some feet, some inches, or the one and then the other. Anything else is none.
pub spec fn in_inches(all: [Token]) -> Ratio? {
  at = all.find(:unit(:feet)) else return inches(all)
  feet = try number(all[..at])
  rest = match all[at + 1..] {
    [] => Ratio { top: 0 }
    [:and_after_feet, :whole(1), :parts(2, _)] => Ratio { top: 6 }  // "And a half" is half a foot.
    [:and_after_feet, ..] if could_be_either_unit(all) => return none
    [:and_after_feet, ..] => try inches(all[at + 2..])
    else => try inches(all[at + 1..])
  }

  together(feet, rest)
}

// Some feet "and" some halves or quarters, with no unit, other than the words "and a half".
pub spec fn could_be_either_unit(all: [Token]) -> Bool {
  at = all.find(:unit(:feet)) else return false
  number(all[..at]) is not none
    and all[at + 1..] is [:and_after_feet, :whole(_), ..]
    and all[at + 2..] is not [:whole(1), :parts(2, _)]
    and fraction(all[at + 2..])?.bottom is some(2 | 4)
}

// Somewhere a number stands straight before a singular fraction word, and as its top would make one
// or more.
pub spec fn could_be_whole_or_top(all: [Token]) -> Bool {
  any at in 1..all.size {
    all[at - 1] is :whole(top) and all[at] is :parts(bottom, true) and top >= bottom
  }
}

pub spec fn together(feet: Ratio, rest: Ratio) -> Ratio {
  sum(Ratio { top: 12 * feet.top, bottom: feet.bottom }, rest)
}

// Inch marks can go anywhere after the first figure. One that comes between a number and a word
// such as "half" makes them two amounts, and any other adds nothing.
spec fn inches(part: [Token]) -> Ratio? {
  match (part, part.filter(token => token != :unit(:inches))) {
    ([:unit(:inches), ..], _) => none
    ([_, :unit(:inches), ..], [:whole(whole), :parts(bottom, _)]) =>
      sum(Ratio { top: whole }, Ratio { top: 1, bottom })
    (_, unmarked) => number(unmarked)
  }
}

// A whole number, a decimal, a fraction, or a whole number and then a fraction.
pub spec fn number(part: [Token]) -> Ratio? {
  if fraction(part) is some(alone) { return alone }
  match part {
    [:whole(whole)] => Ratio { top: whole }
    [:decimal(top, bottom)] => Ratio { top, bottom }
    [:whole(whole), ..] => sum(Ratio { top: whole }, try fraction(part[1..]))
    else => none
  }
}

spec fn fraction(part: [Token]) -> Ratio? {
  match part {
    [:parts(bottom, _)] => Ratio { top: 1, bottom }
    [:whole(top), :parts(bottom, _)] | [:whole(top), :slash, :whole(bottom)] => Ratio {
      top,
      bottom,
    }
    else => none
  }
}

spec fn sum(a: Ratio, b: Ratio) -> Ratio {
  Ratio { top: a.top * b.bottom + b.top * a.bottom, bottom: a.bottom * b.bottom }
}
