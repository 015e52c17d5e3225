// Which stretch of the tape each of the bench's pictures shows, and how that follows the pencil.
import ./lens { Panes }
import ./scene { Scene }
import ./session

var window_width = Window.size().0

live panes = Panes(@window_width)

task follow_window {
  loop {
    await Window.wait_for(["resize"])
    @window_width = Window.size().0
  }
}

pub helper bench_zoom(scene: Scene, is_pencil_held: Bool) {
  live question = scene.question

  // The position that the large close-up looks at while a cut is being marked.
  var aim: Int = @question.start()

  pub live whole = @panes.overview(@question)
  pub live start = @panes.on_start(@question)

  // This is on its way to `goal`, so that he sees the tape being zoomed.
  pub var end = @panes.on_end(if @question.is_mark() { @question.start() } else { @question.end() })

  live goal = @panes.zoomed_for(session.drill, if scene.is_marking { @aim } else { scene.point })

  pub fn aim_at(position: Int) { @aim = position }

  task glide {
    run while @end != @goal

    var last_frame = await Window.next_frame()
    loop {
      now = await Window.next_frame()
      is_instant = Window.matches_media("(prefers-reduced-motion: reduce)")
      @end = if is_instant { @goal } else { @end.toward(@goal, now - last_frame) }
      last_frame = now
    }
  }

  // The close-up waits for the pencil to be put down, so that the tape doesn't slide under it.
  task keep_pencil_in_view {
    run while scene.is_marking and not is_pencil_held and not @goal.shows_inch_of(scene.point)

    @aim = scene.point
  }
}
