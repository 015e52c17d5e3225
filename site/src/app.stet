// A drill in reading a tape measure, for new hands at a lumber yard.
import ./answer { MarkedAnswer, TypedAnswer }
import ./bench { Bench }
import ./drill { Drill }
import ./pencil { Pencil }
import ./session
import ./verdict { Verdict }
import ./wording

view Page() {
  <main>
    <header class="masthead">
      <img src="/icon.svg" alt="" width="32" height="32"/>
      <h1>"Reading the Tape Measure"</h1>
    </header>
    <Job key={session.drill.number}/>
  </main>
}

view Job() {
  var pencil = Pencil()

  live question = session.drill.question

  <section class="job" aria-labelledby="order">
    <header>
      <p class="eyebrow">"Cut {session.drill.number}"<Badge/></p>
      <h2 id="order">{wording.order(@question)}</h2>
      <p id="story" class="muted">{story(session.drill)}</p>
    </header>
    <Bench question={@question} pencil={edit @pencil}/>
    <footer>
      if session.drill.cut() is some(cut) {
        <Verdict cut={cut}/>
      } else if @question.task == :mark {
        <MarkedAnswer question={@question} pencil={edit @pencil}/>
      } else {
        <TypedAnswer question={@question}/>
      }
    </footer>
  </section>
}

view Badge() {
  if session.drill.has_labels {
    <span class="badge labeled">"Labels on: doesn't count toward mastery"</span>
  } else if session.drill.purpose == :tiebreak {
    <span class="badge warning">"Tiebreak"</span>
  } else if session.drill.purpose == :recheck {
    <span class="badge success">"Labels off: this one counts"</span>
  }
}

fn story(drill: Drill) -> Text {
  if drill.has_labels { return wording.tip(drill.skill) }
  if drill.purpose != :tiebreak { return wording.story(drill.question) }
  "That miss had more than one explanation. Do this one your usual way, and it'll show which."
}
