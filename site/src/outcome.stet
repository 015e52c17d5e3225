// What a cut leaves on the bench: the scrap, and flags at the given length and the right one.
import ./closeup { board_top }
import ./entry { Entry }
import ./length { in_inches }
import ./lens { Lens }
import ./question { Question }
import ./tape
import ./wording

pub view Scrap(entry: Entry, lens: Lens, top: F64, bottom: F64) {
  for at, cut in entry.cuts() key at {
    // A short piece is scrap from its start, and a long one from where it should have ended.
    extent = entry.extent(at)
    from = if extent.given_end < extent.right_end { extent.start } else { extent.right_end }
    <rect
      class="scrap"
      fill="url(#hatching)"
      x={lens.x(from)}
      y={top}
      width={F64(cut.waste()) * lens.tick_width()}
      height={bottom - top}
    />
  }
}

pub view Hatching() {
  <pattern
    id="hatching"
    width="9"
    height="9"
    patternUnits="userSpaceOnUse"
    patternTransform="rotate(45)"
  >
    <rect class="hatch" width="9" height="9"/>
    <rect class="hatch" width="3" height="9"/>
  </pattern>
}

// An order's flags are on its first wrong piece, and give positions on the tape.
pub view Outcome(entry: Entry, lens: Lens) {
  live cut = entry.deciding()
  live extent = entry.deciding_extent()

  (right_text, given_text) = if entry.work is :order(_) {
    (
      "Line {entry.deciding_piece() + 1} goes at {in_inches(@extent.right_end)}",
      "Yours is at {in_inches(@extent.given_end)}",
    )
  } else {
    (
      "Right: {reach(@cut.question, @cut.question.right_answer())}",
      "Yours: {reach(@cut.question, @cut.answer)}",
    )
  }

  <Scrap entry={entry} lens={lens} top={board_top} bottom={tape.top}/>
  <g class="flag right"><Flag lens={lens} at={@extent.right_end} y={4.0} text={right_text}/></g>
  if not @cut.is_right() {
    <g class="flag wrong"><Flag lens={lens} at={@extent.given_end} y={42.0} text={given_text}/></g>
  }
}

// On an offset tape a flag's length isn't the number under it, so it says where it's measured from.
fn reach(question: Question, size: Int) -> Text {
  amount = wording.amount(question, size)
  if question.start_inch == 0 { amount } else { "{amount} from the {question.start_inch}" }
}

// A flag that's out of view stays at the edge, and points the way.
view Flag(lens: Lens, at: Int, y: F64, text: Str) {
  live x = lens.x(at)
  live words = if @x < 0.0 { "← {text}" } else if @x > lens.width { "{text} →" } else { "{text}" }
  live width = min(16.0 + 7.5 * F64(@words.char_count()), lens.width - 10.0)
  live left = (@x - @width / 2.0).clamp(4.0, lens.width - @width - 4.0)

  <path d="M {@x} {y} V {tape.top + 10.0}"/>
  <rect x={@left} y={y} width={@width} height="24" rx="12"/>
  <text x={@left + @width / 2.0} y={y + 17.5}>{@words}</text>
}
