// The controls for giving an answer.
import icons { Icon }
import ./controls { ignore_held_enter }
import ./length { inch }
import ./order { Order, Place, Snag }
import ./pencil { Pencil }
import ./question { Question }
import ./session
import ./wording
import ./written

pub view TypedAnswer(question: Question) {
  var typed = ""
  var advice = ""

  fn submit() {
    answer = written.parse(@typed) catch problem {
      @advice = problem.advice
      return
    }

    if question.allows(answer) {
      session.submit([answer])
    } else {
      @advice = "A board has to be longer than nothing."
    }
  }

  <form on.submit={submit()}>
    <input
      id="length"
      aria-label="Length"
      aria-describedby="advice"
      aria-invalid={@advice != ""}
      placeholder="Length"
      autofocus
      autocomplete="off"
      autocapitalize="off"
      spellcheck="false"
      value={edit @typed}
      on.input={@advice = ""}
    />
    <button class="primary">"Cut it"</button>
    <LabelsButton focus_id="length"/>
    <p id="advice" role="status" class={if @advice == "" { "muted" } else { "danger" }}>
      if @advice == "" {
        "Write it your way: 70 1/2, 70 8/16, 70.5 or 5' 10 1/2\""
      } else {
        {@advice}
      }
    </p>
  </form>
}

pub view MarkedAnswer(question: Question, edit pencil: Pencil) {
  <form on.submit={session.submit([@pencil.place()])}>
    <Nudges pencil={edit @pencil}/>
    <button class="primary" disabled={not question.allows(@pencil.place())}>"Cut it"</button>
    <LabelsButton focus_id="bench"/>
    <p class="muted wide-only">
      "With keys: left and right move a tick, up and down move an inch, and Enter cuts."
    </p>
  </form>
}

pub view OrderAnswer(order: Order, edit pencil: Pencil) {
  // Advice stays until he moves a line.
  var refused: (List<Place?>, Snag)? = none

  fn submit() {
    lengths = order.cut(@pencil.lines) catch snag {
      @refused = (@pencil.lines, snag)
      return
    }

    session.submit(lengths)
  }

  <form on.submit={submit()}>
    <Nudges pencil={edit @pencil}/>
    <button
      id="cut-them"
      class="primary"
      aria-describedby="advice"
      on.keydown={ignore_held_enter(event)}
    >
      "Cut them"
    </button>
    <LabelsButton focus_id="bench"/>
    <p id="advice" role="status" class="danger">
      if @refused is some((lines, snag)) and lines == @pencil.lines { {wording.advice(snag)} }
    </p>
    <p class="muted wide-only">
      "With keys: left and right move a tick, up and down move an inch, Enter goes on, and 1 to {order.items.size} pick a piece."
    </p>
  </form>
}

view Nudges(edit pencil: Pencil) {
  <div class="nudges">
    <button type="button" aria-label="Back an inch" on.click={@pencil.nudge(-inch)}>
      <Icon name={icons.chevrons_left}/>
    </button>
    <button type="button" aria-label="Back a tick" on.click={@pencil.nudge(-1)}>
      <Icon name={icons.chevron_left}/>
    </button>
    <button type="button" aria-label="Forward a tick" on.click={@pencil.nudge(1)}>
      <Icon name={icons.chevron_right}/>
    </button>
    <button type="button" aria-label="Forward an inch" on.click={@pencil.nudge(inch)}>
      <Icon name={icons.chevrons_right}/>
    </button>
  </div>
}

view LabelsButton(focus_id: Str) {
  fn show() {
    session.show_labels()
    Window.focus(focus_id)
  }

  if session.drill.can_show_labels() {
    <button type="button" class="ghost help" on.click={show()}>
      <Icon name={icons.zoom_in}/>"Show labels"
    </button>
  }
}
