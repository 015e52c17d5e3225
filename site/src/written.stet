// Reads a length that someone has typed, in any of the ways that it can be written.
import ./length { Length, foot, inch }
import ./tokens { Number, Token }

pub table Problem | advice: Str {
  blank           | "Type a length first."
  unreadable      | "That doesn't look like a length. Use feet and inches, as in 70 1/2 or 5' 10 1/2\"."
  between_ticks   | "That falls between two ticks. The tape goes in sixteenths of an inch."
  too_long        | "That's longer than any tape in the yard."
}

// A number with or without a fraction, which doesn't have its unit yet.
type Amount { whole: Number = 0, top: Number = 0, bottom: Number = 1 }

pub fn parse(text: Str) -> Length fails Problem {
  if text.is_blank() { fail Problem.blank }
  all = tokens.split(text) else fail Problem.unreadable
  total = match all.find(:unit(:feet)) {
    none => inches(all)
    some(at) => measure(all[..at], foot) + after_feet(all[at + 1..])
  }

  Length.of(total) else fail Problem.too_long
}

fn after_feet(rest: [Token]) -> Int {
  match rest {
    [] => 0
    [:whole(1), :parts(2)] => foot / 2  // As in "three feet and a half".
    else => inches(rest)
  }
}

// The unit is optional, and may come before the fraction too, as in 5" 3/8.
fn inches(rest: [Token]) -> Int {
  if rest.first() == :unit(:inches) { fail Problem.unreadable }
  measure(rest.filter(token => token != :unit(:inches)), inch)
}

fn measure(number: [Token], unit: Length) -> Int {
  amount = match number {
    [:whole(whole)] => Amount { whole }
    [:parts(bottom)] => Amount { top: 1, bottom }
    [:decimal(top, bottom)] => Amount { top, bottom }
    [:whole(top), :slash, :whole(bottom)] => Amount { top, bottom }
    [:whole(top), :parts(bottom)] => Amount { top, bottom }
    [:whole(whole), :whole(top), :slash, :whole(bottom)] => Amount { whole, top, bottom }
    [:whole(whole), :whole(top), :parts(bottom)] => Amount { whole, top, bottom }
    else => fail Problem.unreadable
  }

  to_sixteenths(amount, unit)
}

fn to_sixteenths(amount: Amount, unit: Length) -> Int {
  // An amount is taken just when it comes to whole sixteenths, and it's never rounded.
  claim succeeds == (amount.bottom > 0 and amount.top * unit % amount.bottom == 0)
  claim if succeeds {
    (result - amount.whole * unit) * amount.bottom == amount.top * unit
  }

  if amount.bottom == 0 { fail Problem.unreadable }
  if amount.top * unit % amount.bottom != 0 { fail Problem.between_ticks }
  amount.whole * unit + amount.top * unit / amount.bottom
}
