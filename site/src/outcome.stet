// What a cut leaves on the bench: the scrap, and flags at the given length and the right one.
import ./closeup { board_top }
import ./lens { Lens }
import ./question { Question }
import ./tape
import ./wording
import ./work { Cut }

// A short piece is scrap from its start, and a long one from where it should have ended.
pub view Scrap(cut: Cut, lens: Lens, top: F64, bottom: F64) {
  live right_answer = cut.question.right_answer()
  live from = cut.question.start() + (if cut.answer < @right_answer { 0 } else { @right_answer })

  <rect
    class="scrap"
    fill="url(#hatching)"
    x={lens.x(@from)}
    y={top}
    width={F64(cut.waste()) * lens.tick_width()}
    height={bottom - top}
  />
}

pub view Hatching() {
  <pattern
    id="hatching"
    width="9"
    height="9"
    patternUnits="userSpaceOnUse"
    patternTransform="rotate(45)"
  >
    <rect class="hatch" width="9" height="9"/>
    <rect class="hatch" width="3" height="9"/>
  </pattern>
}

pub view Outcome(cut: Cut, lens: Lens) {
  <Scrap cut={cut} lens={lens} top={board_top} bottom={tape.top}/>
  <g class="flag right">
    <Flag
      lens={lens}
      at={cut.question.start() + cut.question.right_answer()}
      y={4.0}
      text="Right: {reach(cut.question, cut.question.right_answer())}"
    />
  </g>
  if not cut.is_right() {
    <g class="flag wrong">
      <Flag
        lens={lens}
        at={cut.question.start() + cut.answer}
        y={42.0}
        text="Yours: {reach(cut.question, cut.answer)}"
      />
    </g>
  }
}

// On an offset tape a flag's length isn't the number under it, so it says where it's measured from.
fn reach(question: Question, size: Int) -> Text {
  amount = wording.amount(question, size)
  if question.start_inch == 0 { amount } else { "{amount} from the {question.start_inch}" }
}

// A flag that's out of view stays at the edge, and points the way.
view Flag(lens: Lens, at: Int, y: F64, text: Str) {
  live x = lens.x(at)
  live words = if @x < 0.0 { "← {text}" } else if @x > lens.width { "{text} →" } else { "{text}" }
  live width = min(16.0 + 7.5 * F64(@words.char_count()), lens.width - 10.0)
  live left = (@x - @width / 2.0).clamp(4.0, lens.width - @width - 4.0)

  <path d="M {@x} {y} V {tape.top + 10.0}"/>
  <rect x={@left} y={y} width={@width} height="24" rx="12"/>
  <text x={@left + @width / 2.0} y={y + 17.5}>{@words}</text>
}
