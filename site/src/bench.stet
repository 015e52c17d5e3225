// The workbench, which has an overview of the board and a close-up of each end of the piece.
import browser
import ./closeup { CloseUp, PencilLine }
import ./drill { Drill }
import ./knob { Knob, Knobs }
import ./labels
import ./lens { Lens, Panes }
import ./outcome { Outcome }
import ./overview { Overview, blade_top, board_top }
import ./pencil { Pencil, Spot, ticks_for_key }
import ./question { stock }
import ./session
import ./strip { LabelStrip }
import ./wording
import ./work { Work }

var window_width = Window.size().0

live panes = Panes(@window_width)

task follow_window {
  loop {
    await Window.wait_for(["resize"])
    @window_width = Window.size().0
  }
}

// The lines that a saw would cut past. An order's are his own, so they give nothing away.
fn lines_on_tape(drill: Drill, pencil: Pencil) -> List<Int> {
  :order(order) = drill.work else return [drill.work.first().end()]
  lengths =
    drill.answer else return pencil.lines.filter_map(line => drill.work.first().start() + try line)
  List.filled_by(lengths.size, at => order.line(lengths, at))
}

// Where the piece ends on the tape. For an order, that's where its first wrong one should have.
fn right_line(drill: Drill) -> Int {
  drill.entry()?.deciding_extent().right_line else drill.work.first().end()
}

pub view Bench(work: Work, edit pencil: Pencil) {
  // An order's board and tape lie as they would for its first piece.
  live question = work.first()

  // The position that the large close-up looks at while a cut is being marked.
  var aim: Int = @question.start()

  // This is on its way to `goal`, so that he sees the tape being zoomed.
  var end = @panes.on_end(if @question.is_mark() { @question.start() } else { @question.end() })

  live is_marking = @question.is_mark() and session.drill.answer is none
  live point = @pencil.position(@question)
  live is_laying_out = @is_marking and work is :order(_)
  live lines = lines_on_tape(session.drill, @pencil)
  live line_xs = @lines.map(line => @whole.x(line))
  live whole = @panes.overview(@question)
  live start = @panes.on_start(@question)
  live subject = if @is_marking { @aim } else { right_line(session.drill) }
  live goal = @panes.zoomed_for(session.drill, @subject)

  // Once an order has been cut, its flag names the line.
  live caption = if work is :single(_) {
    "End"
  } else if @is_marking {
    "Line {@pencil.current + 1}"
  } else {
    ""
  }

  live knobs = knob.knobs(@pencil, @question, @whole)

  task glide {
    run while @end != @goal

    var last_frame = await Window.next_frame()
    loop {
      now = await Window.next_frame()
      is_instant = Window.matches_media("(prefers-reduced-motion: reduce)")
      @end = if is_instant { @goal } else { @end.toward(@goal, now - last_frame) }
      last_frame = now
    }
  }

  // The close-up waits for the pencil to be put down, so that the tape doesn't slide under it.
  task keep_pencil_in_view {
    run while @is_marking and not @pencil.is_held() and not @goal.shows_inch_of(@point)

    @aim = @point
  }

  fn spot(event: PointerEvent, lens: Lens) -> Spot {
    position = lens.position_at(event.x * lens.width / event.width)
    Spot { pixels: event.x, ticks: position - F64(@question.start()) }
  }

  fn drag(event: PointerEvent, lens: Lens) -> Bool {
    @is_marking and @pencil.drag(event.id, spot(event, lens))
  }

  // A press on a knob takes hold of its line where it is. Any other brings the pencil to it.
  fn press(event: PointerEvent, lens: Lens, knob: Knob? = none) -> Bool {
    if not @is_marking or event.button != 0 { return false }
    match knob {
      some(pressed) => @pencil.pick_up_by_knob(pressed.piece, event.id, spot(event, lens))
      none => @pencil.pick_up(event.id)
    }

    drag(event, lens)
  }

  fn press_overview(event: PointerEvent) {
    scale = @whole.width / event.width
    knob = @knobs.first_where(knob => knob.is_under(event.x * scale, event.y * scale))
    if press(event, @whole, knob: knob) { @aim = @point }
  }

  // A second finger makes a pinch, wherever it lands, and the browser doesn't always cancel the
  // first. The window hears a press last, so this undoes the second's own press too.
  fn watch_for_pinches() {
    window.on_pointerdown(event => {
      if event.pointer_type != "touch" or event.is_primary { return }
      @pencil.put_back(@pencil.holder() else return)
    })
  }

  fn go_on() {
    if not @is_laying_out {
      session.submit([@pencil.place()])
    } else if @pencil.current + 1 < work.size() {
      @pencil.turn_to(@pencil.current + 1)
    } else {
      Window.focus("cut-them")
    }
  }

  fn press_key(event: KeyEvent) {
    if not @is_marking or event.alt or event.ctrl or event.meta { return }
    if @is_laying_out and event.key.to_int() is some(number) and 1 <= number <= work.size() {
      @pencil.turn_to(number - 1)
    } else if event.key != "Enter" {
      @pencil.nudge(ticks_for_key(event.key) else return)
    } else if not event.repeat {
      go_on()
    }

    event.prevent_default()
  }

  <div
    id="bench"
    class="bench"
    class.marking={@is_marking}
    role={if @is_marking { "slider" } else { "img" }}
    tabindex={if @is_marking { 0 } else { none }}
    autofocus={@is_marking}
    aria-label={
      if @is_laying_out {
        "Pencil for piece {@pencil.current + 1}"
      } else if @is_marking {
        "Pencil"
      } else {
        wording.picture(@question, @subject)
      }
    }
    aria-valuemax={if @is_marking { stock } else { none }}
    aria-valuenow={if @is_marking { @pencil.place() } else { none }}
    aria-valuetext={if @is_marking { wording.picture(@question, @point) } else { none }}
    on.mount={watch_for_pinches()}
    on.pointerup={@pencil.put_down(event.id)}
    on.pointercancel={@pencil.put_back(event.id)}
    on.keydown={press_key(event)}
  >
    <Overview
      id="overview"
      question={@question}
      lens={@whole}
      start={@start}
      end={@end}
      on.pointerdown={press_overview(event)}
      on.pointermove={if drag(event, @whole) { @aim = @point }}
    >
      if session.drill.entry() is some(entry) {
        <outcome.Scrap entry={entry} lens={@whole} top={board_top} bottom={blade_top}/>
      }
      if work is :order(_) and labels.shows_kerf(session.drill) {
        <overview.Kerfs
          line_xs={@line_xs}
          ticks={work.kerf()}
          is_counted={session.drill.labels() == :saw}
        />
      }
      if @is_laying_out { <overview.Lines line_xs={@line_xs}/> }
      if @is_marking {
        <Knobs knobs={@knobs} current={@pencil.current} is_numbered={@is_laying_out}/>
      }
    </Overview>
    <div class="closeups">
      <CloseUp id="start" caption="Start" work={work} lens={@start}>
        if session.drill.labels() == :offset {
          <LabelStrip drill={session.drill} lens={@start} lines={@lines} point={@question.start()}/>
        }
      </CloseUp>
      <CloseUp
        id="end"
        caption={@caption}
        work={work}
        lens={@end}
        on.pointerdown={_ = press(event, @end)}
        on.pointermove={_ = drag(event, @end)}
      >
        <LabelStrip
          drill={session.drill}
          lens={@end}
          lines={@lines}
          point={if @is_marking { @point } else { @subject }}
        />
        if labels.shows_kerf(session.drill) {
          for at, line in @lines key at {
            <closeup.Kerf line={line} ticks={work.kerf()} lens={@end}/>
          }
        }
        if @question.task is :add_saw(_) { <PencilLine x={@end.x(@question.end())}/> }
        if session.drill.entry() is some(entry) { <Outcome entry={entry} lens={@end}/> }
        if @is_laying_out {
          for at, line in @lines key at {
            if line != @point { <PencilLine x={@end.x(line)}/> }
          }
        }
        if @is_marking { <PencilLine x={@end.x(@point)} has_pencil={true}/> }
      </CloseUp>
    </div>
  </div>
}
