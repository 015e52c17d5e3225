// A magnified stretch of the board and the tape.
import ./lens { Lens, board_end }
import ./tape { Tape }
import ./work { Work }

pub const board_top = 30.0

const board_height = 112.0

// Whatever is passed as children is drawn over the tape.
pub view CloseUp(caption: Str, work: Work, lens: Lens, children: view(), ...svg) {
  live question = work.first()
  live left = lens.x(@question.start())
  live width = lens.x(board_end(@question)) - @left

  <svg viewBox="0 0 {lens.width} 256" ...>
    if caption != "" { <text class="caption" x="12" y="20">{caption}</text> }
    <rect class="board" x={@left} y={board_top} width={@width} height={board_height}/>
    <g transform="translate({@left} {board_top}) scale({lens.tick_width()} 1)">
      <rect
        fill="url(#grain)"
        width={board_end(@question) - @question.start()}
        height={board_height}
      />
    </g>
    <Tape lens={lens} is_in_feet={@question.has_feet_tape()}/>
    children()
  </svg>
}

// The line comes to a crow's foot at the tape.
pub view PencilLine(x: F64, has_pencil: Bool = false) {
  <g class="pencil-line" transform="translate({x} {tape.top})">
    <path d="M 0 0 V {board_top - tape.top} M -9 -24 L 0 0 L 9 -24"/>
  </g>
  if has_pencil {
    <g transform="translate({x} {tape.top - 34.0}) rotate(52)">
      <path class="pencil-wood" d="M 0 0 L -8 -22 h 16 z"/>
      <path class="pencil-lead" d="M 0 0 L -3 -8 h 6 z"/>
      <rect class="pencil-paint" x="-8" y="-86" width="16" height="64" rx="1"/>
    </g>
  }
}

// The wood that the saw takes out, just past a line.
pub view Kerf(line: Int, ticks: Int, lens: Lens) {
  <rect
    class="kerf"
    x={lens.x(line)}
    y={board_top}
    width={F64(ticks) * lens.tick_width()}
    height={tape.top - board_top}
  />
}

// The wood's grain, which is drawn once for all the close-ups. Its width is in ticks.
pub view Grain() {
  <pattern id="grain" width="120" height={board_height} patternUnits="userSpaceOnUse">
    for (y, sway) in [(7, 5), (17, 9), (24, 12), (39, -7), (47, -11), (59, 6)] key y {
      <path class="grain" d="M 0 {y} q 30 {sway} 60 0 t 60 0"/>
    }
  </pattern>
}
