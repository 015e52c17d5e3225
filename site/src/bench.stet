// The workbench: an overview of the board, and close-ups of where it starts and where it's
// measured.
import ./closeup { CloseUp, PencilLine }
import ./lens { Panes }
import ./overview { Overview }
import ./session

var window_width = Window.size().0

task follow_window {
  loop {
    await Window.wait_for(["resize"])
    @window_width = Window.size().0
  }
}

pub view Bench() {
  live question = session.drill.question
  live panes = Panes(@window_width)
  live start = @panes.on_start(@question)
  live end = @panes.on_end(@question.end())

  <div class="bench">
    <Overview
      id="overview"
      aria-hidden="true"
      question={@question}
      lens={@panes.overview(@question)}
      start={@start}
      end={@end}
    ></Overview>
    <div class="closeups">
      <CloseUp
        id="start"
        caption="Start"
        role="img"
        aria-label="The start of the board"
        question={@question}
        lens={@start}
      ></CloseUp>
      <CloseUp
        id="end"
        caption="End"
        role="img"
        aria-label="The end of the piece"
        question={@question}
        lens={@end}
      >
        if @question.task is :add_saw(_) { <PencilLine x={@end.x(@question.end())}/> }
      </CloseUp>
    </div>
  </div>
}
