// The workbench, which has an overview of the board and a close-up of each end of the piece.
import browser
import ./closeup { CloseUp, PencilLine }
import ./knob { Knob, Knobs }
import ./labels
import ./lens { Lens }
import ./outcome { Outcome }
import ./overview { Overview, blade_top, board_top }
import ./pencil { Pencil, Spot, ticks_for_key }
import ./question { stock }
import ./scene { Scene }
import ./session
import ./strip { LabelStrip }
import ./wording
import ./work { Work }
import ./zoom { bench_zoom }

pub view Bench(work: Work, edit pencil: Pencil) {
  live scene = Scene(session.drill, @pencil)
  live zoom = bench_zoom(@scene, @pencil.is_held())
  live line_xs = @scene.lines.map(line => @zoom.whole.x(line))

  // Once an order has been cut, its flag names the line.
  live caption = if work is :single(_) {
    "End"
  } else if @scene.is_marking {
    "Line {@pencil.current + 1}"
  } else {
    ""
  }

  live knobs = knob.knobs(@pencil, @scene.question, @zoom.whole)

  fn spot(event: PointerEvent, lens: Lens) -> Spot {
    position = lens.position_at(event.x * lens.width / event.width)
    Spot { pixels: event.x, ticks: position - F64(@scene.question.start()) }
  }

  fn drag(event: PointerEvent, lens: Lens) -> Bool {
    @scene.is_marking and @pencil.drag(event.id, spot(event, lens))
  }

  // A press on a knob takes hold of its line where it is. Any other brings the pencil to it.
  fn press(event: PointerEvent, lens: Lens, knob: Knob? = none) -> Bool {
    if not @scene.is_marking or event.button != 0 { return false }
    match knob {
      some(pressed) => @pencil.pick_up_by_knob(pressed.piece, event.id, spot(event, lens))
      none => @pencil.pick_up(event.id)
    }

    drag(event, lens)
  }

  fn press_overview(event: PointerEvent) {
    scale = @zoom.whole.width / event.width
    knob = @knobs.first_where(knob => knob.is_under(event.x * scale, event.y * scale))
    if press(event, @zoom.whole, knob: knob) { @zoom.aim_at(@scene.point) }
  }

  // A second finger makes a pinch, wherever it lands, and the browser doesn't always cancel the
  // first. The window hears a press last, so this undoes the second's own press too.
  fn watch_for_pinches() {
    window.on_pointerdown(event => {
      if event.pointer_type != "touch" or event.is_primary { return }
      @pencil.put_back(@pencil.holder() else return)
    })
  }

  fn go_on() {
    if not @scene.is_laying_out() {
      session.submit([@pencil.place()])
    } else if @pencil.current + 1 < work.size() {
      @pencil.turn_to(@pencil.current + 1)
    } else {
      Window.focus("cut-them")
    }
  }

  fn press_key(event: KeyEvent) {
    if not @scene.is_marking or event.alt or event.ctrl or event.meta { return }
    if @scene.is_laying_out()
        and event.key.to_int() is some(number)
        and 1 <= number <= work.size() {
      @pencil.turn_to(number - 1)
    } else if event.key != "Enter" {
      @pencil.nudge(ticks_for_key(event.key) else return)
    } else if not event.repeat {
      go_on()
    }

    event.prevent_default()
  }

  <div
    id="bench"
    class="bench"
    class.marking={@scene.is_marking}
    role={if @scene.is_marking { "slider" } else { "img" }}
    tabindex={if @scene.is_marking { 0 } else { none }}
    autofocus={@scene.is_marking}
    aria-label={
      if @scene.is_laying_out() {
        "Pencil for piece {@pencil.current + 1}"
      } else if @scene.is_marking {
        "Pencil"
      } else {
        wording.picture(@scene.question, @scene.point)
      }
    }
    aria-valuemax={if @scene.is_marking { stock } else { none }}
    aria-valuenow={if @scene.is_marking { @pencil.place() } else { none }}
    aria-valuetext={
      if @scene.is_marking { wording.picture(@scene.question, @scene.point) } else { none }
    }
    on.mount={watch_for_pinches()}
    on.pointerup={@pencil.put_down(event.id)}
    on.pointercancel={@pencil.put_back(event.id)}
    on.keydown={press_key(event)}
  >
    <Overview
      id="overview"
      question={@scene.question}
      lens={@zoom.whole}
      start={@zoom.start}
      end={@zoom.end}
      on.pointerdown={press_overview(event)}
      on.pointermove={if drag(event, @zoom.whole) { @zoom.aim_at(@scene.point) }}
    >
      if session.drill.entry() is some(entry) {
        <outcome.Scrap entry={entry} lens={@zoom.whole} top={board_top} bottom={blade_top}/>
      }
      if work is :order(_) and labels.shows_kerf(session.drill) {
        <overview.Kerfs
          line_xs={@line_xs}
          ticks={work.kerf()}
          is_counted={session.drill.labels() == :saw}
        />
      }
      if @scene.is_laying_out() { <overview.Lines line_xs={@line_xs}/> }
      if @scene.is_marking {
        <Knobs knobs={@knobs} current={@pencil.current} is_numbered={@scene.is_laying_out()}/>
      }
    </Overview>
    <div class="closeups">
      <CloseUp id="start" caption="Start" work={work} lens={@zoom.start}>
        if session.drill.labels() == :offset {
          <LabelStrip
            drill={session.drill}
            lens={@zoom.start}
            lines={@scene.lines}
            point={@scene.question.start()}
          />
        }
      </CloseUp>
      <CloseUp
        id="end"
        caption={@caption}
        work={work}
        lens={@zoom.end}
        on.pointerdown={_ = press(event, @zoom.end)}
        on.pointermove={_ = drag(event, @zoom.end)}
      >
        <LabelStrip
          drill={session.drill}
          lens={@zoom.end}
          lines={@scene.lines}
          point={@scene.point}
        />
        if labels.shows_kerf(session.drill) {
          for at, line in @scene.lines key at {
            <closeup.Kerf line={line} ticks={work.kerf()} lens={@zoom.end}/>
          }
        }
        if @scene.question.task is :add_saw(_) {
          <PencilLine x={@zoom.end.x(@scene.question.end())}/>
        }
        if session.drill.entry() is some(entry) { <Outcome entry={entry} lens={@zoom.end}/> }
        if @scene.is_laying_out() {
          for at, line in @scene.lines key at {
            if line != @scene.point { <PencilLine x={@zoom.end.x(line)}/> }
          }
        }
        if @scene.is_marking {
          <PencilLine x={@zoom.end.x(@scene.point)} has_pencil={true}/>
        }
      </CloseUp>
    </div>
  </div>
}
