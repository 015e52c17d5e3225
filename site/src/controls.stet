// The bench as one control, for the keys, a screen reader and the end of a touch.
import browser
import ./pencil { Pencil, ticks_for_key }
import ./question { stock }
import ./scene { Scene }
import ./session
import ./wording

// The children are the pictures.
pub view Controls(scene: Scene, edit pencil: Pencil, children: view()) {
  // A second finger makes a pinch, wherever it lands, and the browser doesn't always cancel the
  // first. The window hears a press last, so this undoes the second's own press too.
  fn watch_for_pinches() {
    window.on_pointerdown(event => {
      if event.pointer_type != "touch" or event.is_primary { return }
      @pencil.put_back(@pencil.holder() else return)
    })
  }

  fn go_on() {
    if not scene.is_laying_out() {
      session.submit([@pencil.place()])
    } else if @pencil.current + 1 < scene.work.size() {
      @pencil.turn_to(@pencil.current + 1)
    } else {
      Window.focus("cut-them")
    }
  }

  fn press_key(event: KeyEvent) {
    if not scene.is_marking or event.alt or event.ctrl or event.meta { return }
    if scene.is_laying_out()
        and event.key.to_int() is some(number)
        and 1 <= number <= scene.work.size() {
      @pencil.turn_to(number - 1)
    } else if event.key != "Enter" {
      @pencil.nudge(ticks_for_key(event.key) else return)
    } else if not event.repeat {
      go_on()
    }

    event.prevent_default()
  }

  <div
    id="bench"
    class="bench"
    class.marking={scene.is_marking}
    role={if scene.is_marking { "slider" } else { "img" }}
    tabindex={if scene.is_marking { 0 } else { none }}
    autofocus={scene.is_marking}
    aria-label={wording.bench_name(scene, @pencil.current)}
    aria-valuemax={if scene.is_marking { stock } else { none }}
    aria-valuenow={if scene.is_marking { @pencil.place() } else { none }}
    aria-valuetext={if scene.is_marking { wording.picture(scene) } else { none }}
    on.mount={watch_for_pinches()}
    on.pointerup={@pencil.put_down(event.id)}
    on.pointercancel={@pencil.put_back(event.id)}
    on.keydown={press_key(event)}
  >
    children()
  </div>
}

// For a button that Enter brings the focus to. If that key is still held, it mustn't go on to cut
// the board or skip the verdict.
pub fn ignore_held_enter(event: KeyEvent) {
  if event.repeat and event.key == "Enter" { event.prevent_default() }
}
