// The workbench, which has an overview of the board and a close-up of each end of the piece.
import ./closeup { CloseUp, PencilLine }
import ./controls { Controls }
import ./knob { Knobs }
import ./labels
import ./lens { Lens }
import ./outcome { Outcome }
import ./overview { Overview, blade_top, board_top }
import ./pencil { Pencil }
import ./pointer
import ./scene { Scene }
import ./session
import ./strip { LabelStrip }
import ./zoom { bench_zoom }

pub view Bench(edit pencil: Pencil) {
  live scene = Scene(session.drill, @pencil)
  live zoom = bench_zoom(@scene, @pencil.is_held())

  <Controls scene={@scene} pencil={edit @pencil}>
    <WholeBoard scene={@scene} zoom={@zoom} pencil={edit @pencil}/>
    <div class="closeups">
      <StartCloseUp scene={@scene} lens={@zoom.start}/>
      <EndCloseUp scene={@scene} lens={@zoom.end} pencil={edit @pencil}/>
    </div>
  </Controls>
}

view WholeBoard(scene: Scene, zoom: bench_zoom, edit pencil: Pencil) {
  live question = scene.question
  live line_xs = scene.lines.map(line => zoom.whole.x(line))
  live knobs = knob.knobs(@pencil, @question, zoom.whole)

  // The large close-up keeps up with a pencil that's moved here.
  fn follow_pencil() { zoom.aim_at(@pencil.position(@question)) }

  fn press(event: PointerEvent) {
    if pointer.press(edit @pencil, event, @question, zoom.whole, knobs: @knobs) { follow_pencil() }
  }

  fn drag(event: PointerEvent) {
    if pointer.drag(edit @pencil, event, @question, zoom.whole) { follow_pencil() }
  }

  <Overview
    id="overview"
    question={@question}
    lens={zoom.whole}
    start={zoom.start}
    end={zoom.end}
    on.pointerdown={if scene.is_marking { press(event) }}
    on.pointermove={if scene.is_marking { drag(event) }}
  >
    if session.drill.entry() is some(entry) {
      <outcome.Scrap entry={entry} lens={zoom.whole} top={board_top} bottom={blade_top}/>
    }
    if scene.work is :order(_) and labels.shows_kerf(session.drill) {
      <overview.Kerfs
        line_xs={@line_xs}
        ticks={scene.work.kerf()}
        is_counted={session.drill.labels() == :saw}
      />
    }
    if scene.is_laying_out() { <overview.Lines line_xs={@line_xs}/> }
    if scene.is_marking {
      <Knobs knobs={@knobs} current={@pencil.current} is_numbered={scene.is_laying_out()}/>
    }
  </Overview>
}

view StartCloseUp(scene: Scene, lens: Lens) {
  <CloseUp id="start" caption="Start" work={scene.work} lens={lens}>
    if session.drill.labels() == :offset {
      <LabelStrip
        drill={session.drill}
        lens={lens}
        lines={scene.lines}
        point={scene.question.start()}
      />
    }
  </CloseUp>
}

view EndCloseUp(scene: Scene, lens: Lens, edit pencil: Pencil) {
  live question = scene.question

  // Once an order has been cut, its flag names the line.
  live caption = if scene.work is :single(_) {
    "End"
  } else if scene.is_marking {
    "Line {@pencil.current + 1}"
  } else {
    ""
  }

  <CloseUp
    id="end"
    caption={@caption}
    work={scene.work}
    lens={lens}
    on.pointerdown={if scene.is_marking { _ = pointer.press(edit @pencil, event, @question, lens) }}
    on.pointermove={if scene.is_marking { _ = pointer.drag(edit @pencil, event, @question, lens) }}
  >
    <LabelStrip drill={session.drill} lens={lens} lines={scene.lines} point={scene.point}/>
    if labels.shows_kerf(session.drill) {
      for at, line in scene.lines key at {
        <closeup.Kerf line={line} ticks={scene.work.kerf()} lens={lens}/>
      }
    }
    if @question.task is :add_saw(_) { <PencilLine x={lens.x(@question.end())}/> }
    if session.drill.entry() is some(entry) { <Outcome entry={entry} lens={lens}/> }
    if scene.is_laying_out() {
      for at, line in scene.lines key at {
        if line != scene.point { <PencilLine x={lens.x(line)}/> }
      }
    }
    if scene.is_marking { <PencilLine x={lens.x(scene.point)} has_pencil={true}/> }
  </CloseUp>
}
