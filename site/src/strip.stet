// The strip of blue masking tape that the helper labels are written on.
import ./drill { Drill }
import ./labels
import ./lens { Lens }
import ./tape

const top = tape.bottom + 3.0

// A guide line runs down across the tape at `point`, to lead the eye to its label.
pub view LabelStrip(drill: Drill, lens: Lens, point: Int) {
  live shown = labels.shown(drill, lens.ticks())

  trouble = drill.labels() else return

  <g class="strip for-{trouble.name}" class.narrow={lens.width < 480.0}>
    <rect class="masking-tape" y={top} width={lens.width} height="61"/>
    <path class="guide" d="M {lens.x(point)} {tape.top} v 30 m 0 36 V {top}"/>
    for label in @shown {
      <g
        class="label"
        class.pointed={label.tick == point}
        transform="translate({lens.x(label.tick)} {top})"
      >
        <path d="M 0 0 v 5"/>
        <text class="top" y={if label.bottom is none { 27 } else { 19 }}>
          {label.text}
        </text>
        if label.bottom is some(bottom) {
          <path d="M -5 23 h 10"/>
          <text y="36">"{bottom}"</text>
        }
        if label.note != "" {
          <text class="note" y={if label.bottom is none { 48 } else { 54 }}>
            {label.note}
          </text>
        }
      </g>
    }
  </g>
}
