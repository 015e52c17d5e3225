// The temporary labels that help with each trouble.
import ./drill { Drill }
import ./length { foot, fraction, in_feet, in_inches, inch }
import ./question { Question }
import ./slips { Skill }

// With a `bottom`, the text is the top of a fraction. The note goes on a line below.
pub data Label { key tick: Int, text: Text, bottom: Int? = none, note: Text = "" }

// This is the only way to get a label, so no view can show one that the drill hasn't allowed.
pub fn shown(drill: Drill, ticks: [Int]) -> List<Label> {
  claim if drill.answer_would_count() { result.is_empty() }
  claim if drill.answer is none and drill.has_labels {
    result == ticks.filter_map(tick => label(drill.skill, drill.work.first(), tick))
  }

  trouble = drill.labels() else return []
  ticks.filter_map(tick => label(trouble, drill.work.first(), tick))
}

// Whether the wood that the saw takes out is drawn on the board.
pub fn shows_kerf(drill: Drill) -> Bool {
  claim if drill.answer is none { result == (drill.has_labels and drill.skill == :saw) }

  drill.labels() == :saw
}

fn label(trouble: Skill, question: Question, tick: Int) -> Label? {
  (whole, past) = (tick / inch, tick % inch)
  inch_before = question.end() / inch * inch
  match trouble {
    :whole_inch if past % 4 == 0 => Label {
      tick,
      text: in_inches(tick).trim_suffix("\""),
      note: if past == 8 { "count on from {whole} →" } else { "" },
    }
    :counting => Label { tick, text: "{past}", note: if past == 0 { "start" } else { "" } }
    :sixteenths if past > 0 => Label {
      tick,
      text: "{past}",
      bottom: inch,
      note: if past % 2 == 0 { fraction(past) } else { "" },
    }
    :offset if past == 0 and tick >= question.start() => Label {
      tick,
      text: in_inches(tick - question.start()),
      note: "{whole} \u{2212} {question.start_inch}",
    }
    :feet if past == 0 => Label {
      tick,
      text: in_feet(tick),
      note: if tick < foot { "" } else { "{whole / 12 * 12} + {whole % 12} = {in_inches(tick)}" },
    }
    :saw if inch_before < tick <= question.end() + question.kerf() => {
      into_cut = tick - question.end()
      note = if into_cut > 0 { "+{into_cut}" } else { "" }
      Label { tick, text: "{tick - inch_before}", bottom: inch, note }
    }
    else => none
  }
}
