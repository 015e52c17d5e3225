// The temporary labels that help with each trouble.
import ./drill { Drill }
import ./length { foot, fraction, in_feet, in_inches, inch }
import ./slips { Skill }
import ./work { Work }

// With a `bottom`, the text is the top of a fraction. The note goes on a line below.
pub data Label { key tick: Int, text: Text, bottom: Int? = none, note: Text = "" }

// This is the only way to get a label, so no view can show one that the drill hasn't allowed.
pub fn shown(drill: Drill, lines: [Int], ticks: [Int]) -> List<Label> {
  claim if drill.answer_would_count() { result.is_empty() }
  claim if drill.answer is none and drill.has_labels {
    result == ticks.filter_map(tick => label(drill.skill, drill.work, lines, tick))
  }

  trouble = drill.labels() else return []
  ticks.filter_map(tick => label(trouble, drill.work, lines, tick))
}

// Whether the wood that the saw takes out is drawn on the board. It is once an order has been cut.
pub fn shows_kerf(drill: Drill) -> Bool {
  claim if drill.answer is none { result == (drill.has_labels and drill.skill == :saw) }

  drill.labels() == :saw or (drill.work is :order(_) and drill.answer is not none)
}

// The saw cuts just past each of the `lines`, which are positions on the tape.
fn label(trouble: Skill, work: Work, lines: [Int], tick: Int) -> Label? {
  question = work.first()
  (whole, past) = (tick / inch, tick % inch)
  match trouble {
    :whole_inch if past % 4 == 0 => Label {
      tick,
      text: in_inches(tick).trim_suffix("\""),
      note: if past == 8 { "count on from {whole} →" } else { "" },
    }
    :counting => Label { tick, text: "{past}", note: if past == 0 { "start" } else { "" } }
    :sixteenths if past > 0 => Label {
      tick,
      text: "{past}",
      bottom: inch,
      note: if past % 2 == 0 { fraction(past) } else { "" },
    }
    :offset if past == 0 and tick >= question.start() => Label {
      tick,
      text: in_inches(tick - question.start()),
      note: "{whole} \u{2212} {question.start_inch}",
    }
    :feet if past == 0 => Label {
      tick,
      text: in_feet(tick),
      note: if tick < foot { "" } else { "{whole / 12 * 12} + {whole % 12} = {in_inches(tick)}" },
    }
    :saw => {
      // A tick that's in a cut is counted from that cut's line.
      line = try (lines.first_where(line => line < tick <= line + work.kerf())
        else lines.first_where(line => line / inch * inch < tick <= line))
      (inch_before, into_cut) = (line / inch * inch, tick - line)
      note = if into_cut > 0 { "+{into_cut}" } else { "" }
      Label { tick, text: "{tick - inch_before}", bottom: inch, note }
    }
    else => none
  }
}
