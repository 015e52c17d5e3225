// A drill in reading a tape measure, for new hands at a lumber yard.
import ./answer { MarkedAnswer, TypedAnswer }
import ./bench { Bench }
import ./pencil { Pencil }
import ./session
import ./verdict { Verdict }
import ./wording

view Page() {
  <main>
    <header class="masthead">
      <img src="/icon.svg" alt="" width="32" height="32"/>
      <h1>"Reading the Tape Measure"</h1>
    </header>
    <Job key={session.drill.number}/>
  </main>
}

view Job() {
  var pencil = Pencil()

  live question = session.drill.question

  <section class="job" aria-labelledby="order">
    <header>
      <p class="eyebrow">"Cut {session.drill.number}"</p>
      <h2 id="order">{wording.order(@question)}</h2>
      <p class="muted">{wording.story(@question)}</p>
    </header>
    <Bench question={@question} pencil={edit @pencil}/>
    <footer>
      if session.drill.cut() is some(cut) {
        <Verdict cut={cut}/>
      } else if @question.task == :mark {
        <MarkedAnswer question={@question} pencil={edit @pencil}/>
      } else {
        <TypedAnswer question={@question}/>
      }
    </footer>
  </section>
}
