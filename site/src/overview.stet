// The whole board and tape from above, with beams down to the close-ups.
import ./closeup
import ./length { inch }
import ./lens { Lens, board_end }
import ./outcome
import ./question { Question }

pub const board_top = 20.0
pub const blade_top = 44.0

const height = 104
const count_width = 24.0

pub view Overview(
  question: Question,
  lens: Lens,
  start: Lens,
  end: Lens,
  children: view(),
  ...svg,
) {
  live left = lens.x(question.start())

  <svg viewBox="0 0 {lens.width} {height}" ...>
    <defs><closeup.Grain/><outcome.Hatching/></defs>
    <rect
      class="board"
      x={@left}
      y={board_top}
      width={lens.x(board_end(question)) - @left}
      height="34"
      rx="1"
    />
    <Blade lens={lens} is_in_feet={question.has_feet_tape()}>
      <Beam lens={lens} part={start} left={0.0}/>
      <Beam lens={lens} part={end} left={lens.width - end.width}/>
    </Blade>
    children()
    <g transform="translate({lens.width - 52.0} 20)">
      <path class="case" d="M 0 46 V 22 a 22 22 0 0 1 44 0 v 14 a 10 10 0 0 1 -10 10 z"/>
      <circle class="hub" cx="22" cy="23" r="12"/>
    </g>
  </svg>
}

// The children go under the numbers, so that they don't strike one out.
view Blade(lens: Lens, is_in_feet: Bool, children: view()) {
  live step =
    [1, 2, 3, 6].first_where(inches => F64(inches * inch) * lens.tick_width() >= 24.0) else 12

  <rect
    class="blade"
    x={lens.x(0)}
    y={blade_top}
    width={lens.width - 40.0 - lens.x(0)}
    height="20"
  />
  <rect class="hook" x={lens.x(0) - 3.0} y="36" width="3" height="29"/>
  children()
  for whole in 1..=lens.tick_at(lens.width - 60.0) / inch {
    x = lens.x(whole * inch)
    <path class="inch" d="M {x} {blade_top} v 4"/>
    if whole % @step != 0 { continue }
    <text x={x} y="60" class.foot={whole % 12 == 0}>
      if not is_in_feet {
        "{whole}"
      } else if whole % 12 == 0 {
        "{whole / 12}F"
      } else {
        "{whole % 12}"
      }
    </text>
  }
}

view Beam(lens: Lens, part: Lens, left: F64) {
  live from = lens.exact_x(part.left())
  live to = lens.exact_x(part.right())

  <path class="beam" d="M {@from} 70 H {@to} L {left + part.width} {height} H {left} Z"/>
  <rect class="frame" x={@from} y="13" width={@to - @from} height="57" rx="3"/>
}

// The cut past each line, with its count of ticks wherever there's room for that.
pub view Kerfs(line_xs: [F64], ticks: Int, is_counted: Bool) {
  for at, x in line_xs key at {
    <rect
      class="kerf"
      class.counted={is_counted}
      x={x}
      y={board_top}
      width="3"
      height={blade_top - board_top}
    />
    if is_counted and line_xs[..at].all(other => (other - x).abs() >= count_width + 2.0) {
      <g class="count" transform="translate({x} 74)">
        <rect x={-count_width / 2.0} width={count_width} height="18" rx="4"/>
        <text y="13.5">"+{ticks}"</text>
      </g>
    }
  }
}

pub view Lines(line_xs: [F64]) {
  for at, x in line_xs key at {
    <path class="line" d="M {x} {board_top} v {blade_top - board_top}"/>
  }
}
