// The tape's blade, as it looks close up.
import ./length { inch }
import ./lens { Lens }

pub const top = 96.0
pub const bottom = 192.0

const middle = (top + bottom) / 2.0

// A number that the edge of the picture would slice is left out.
pub view Tape(lens: Lens, is_in_feet: Bool) {
  live left = max(lens.x(0), 0.0)

  <rect class="shadow" x={@left} y={bottom} width={lens.width} height="4"/>
  <rect class="blade" x={@left} y={top} width={lens.width} height={bottom - top}/>
  <rect class="shine" x={@left} y={middle - 19.0} width={lens.width} height="38"/>
  for tick in lens.ticks() {
    (x, size) = (lens.x(tick), tick_size(tick % inch))
    <path
      class="tick"
      class.whole={tick % inch == 0}
      d="M {x} {top} v {size} M {x} {bottom} v {-size}"
    />
  }
  for whole in lens.inches() {
    x = lens.x(whole * inch)
    <g transform="translate({x} {middle})">
      if whole == 0 {
        <Hook/>
      } else if 20.0 <= x <= lens.width - 20.0 {
        <Number whole={whole} is_in_feet={is_in_feet} has_room={x >= 42.0}/>
      }
    </g>
  }
}

table tick_size(tick: Int) -> Int {
  0                  => 30
  8                  => 28
  4 or 12            => 22
  2 or 6 or 10 or 14 => 16
  else               => 10
}

// A tape in feet and inches starts its numbers again at each foot. Other tapes run straight on.
// The small count of feet needs room to the left of the number. An 11 with none has it on the
// right, since the only other foot in view would be the next one.
view Number(whole: Int, is_in_feet: Bool, has_room: Bool) {
  live feet = whole / 12
  live is_foot = whole % 12 == 0

  if is_in_feet and @is_foot {
    <text class="numeral foot">"{@feet}F"</text>
  } else {
    <text class="numeral" class.foot={@is_foot}>
      "{if is_in_feet { whole % 12 } else { whole }}"
    </text>
    if has_room and @feet > 0 and (is_in_feet or @is_foot) {
      <text class="feet" x={if @is_foot or whole % 12 >= 10 { -19 } else { -12 }}>
        "{@feet}F"
      </text>
    } else if @feet > 0 and is_in_feet and whole % 12 == 11 {
      <text class="feet after" x="19">"{@feet}F"</text>
    }
  }
}

view Hook() {
  <path class="hook" d="M 0 -15 h 44 a 15 15 0 0 1 0 30 h -44 z"/>
  <circle class="rivet" cx="18" r="4"/>
  <circle class="rivet" cx="42" r="4"/>
  <rect class="hook" x="-7" y="-74" width="7" height="126" rx="2"/>
}
