// The strip of blue masking tape that the helper labels are written on.
import ./drill { Drill }
import ./labels
import ./lens { Lens }
import ./slips { Skill }
import ./tape

const top = tape.bottom + 3.0

// A guide line runs down across the tape at `point`, to lead the eye to its label.
pub view LabelStrip(drill: Drill, lens: Lens, lines: [Int], point: Int) {
  live shown = labels.shown(drill, lines, lens.ticks())

  trouble = drill.labels() else return
  (size, note_size) = font_sizes(trouble, lens.width < 480.0)

  <g class="strip for-{trouble.name}">
    <rect class="masking-tape" y={top} width={lens.width} height="61"/>
    <path class="guide" d="M {lens.x(point)} {tape.top} v 30 m 0 36 V {top}"/>
    for label in @shown {
      x = lens.x(label.tick)
      bottom = if label.bottom is some(number) { "{number}" } else { "" }
      reach =
        max(max(width(label.text, size), width(bottom, size)), width(label.note, note_size)) / 2.0

      // A sliced 13 3/4 would read as 3 3/4, so a label is drawn whole or not at all.
      if x - reach < 1.0 or x + reach > lens.width - 1.0 { continue }
      <g class="label" class.pointed={label.tick == point} transform="translate({x} {top})">
        <path d="M 0 0 v 5"/>
        <Line class="top" y={if bottom == "" { 27 } else { 19 }} words={label.text} size={size}/>
        if bottom != "" {
          <path d="M -5 23 h 10"/>
          <Line y="36" words={bottom} size={size}/>
        }
        if label.note != "" {
          <Line
            class="note"
            y={if bottom == "" { 48 } else { 54 }}
            words={label.note}
            size={note_size}
          />
        }
      </g>
    }
  </g>
}

// The words are fitted to their width, so that it's known whichever font the browser has.
view Line(words: Str, size: F64, ...text) {
  <text font-size={size} textLength={width(words, size)} lengthAdjust="spacingAndGlyphs" ...>
    {words}
  </text>
}

// About what a condensed font takes.
fn width(words: Str, size: F64) -> F64 {
  size * words.char_list()
    .sum(char => if char is ' ' | '/' | '\'' | 'f' | 'r' | 't' { 0.25 } else { 0.48 })
}

// The sizes of a label and of its note, in pixels.
table font_sizes(trouble: Skill, is_narrow: Bool) -> (F64, F64) {
  :sixteenths or :saw | true  => (10.5, 11.0)
  :sixteenths or :saw | false => (14.0, 15.0)
  :counting           | true  => (10.5, 15.0)
  :whole_inch         | true  => (13.0, 15.0)
  _                   | _     => (20.0, 15.0)
}
