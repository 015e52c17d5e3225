// A drill in reading a tape measure, for new hands at a lumber yard.
import browser
import icons { Icon }
import widgets/dialog
import ./answer { MarkedAnswer, OrderAnswer, TypedAnswer }
import ./bench { Bench }
import ./cut_list { CutList }
import ./drill { Drill }
import ./length { Length }
import ./pencil { Pencil }
import ./pieces { Pieces }
import ./scrap_bin { ScrapBin }
import ./session
import ./skills { Skills }
import ./slips { Skill }
import ./verdict { Verdict }
import ./wording
import ./work { Work }

// Nobody's notches are wiped without a yes.
claim before session.start_over() { dialog.confirm returned true }

// Every answer is checked against the labels that its tab was showing.
claim never uses Drill.submit except [Drill.submit_from]

// A question is only taken away unanswered by a page that can't save.
claim before Drill.redraw { Storage.set returned false }

// After a reload, the browser would scroll away from the question to wherever he had been.
task keep_own_scroll { window.history.scroll_restoration = :manual }

view Page() {
  <main>
    <header class="masthead">
      <img src="/icon.svg" alt="" width="32" height="32"/>
      <h1>"Reading the Tape Measure"</h1>
      <dl>
        <div>
          <dt>"Mastered"</dt>
          <dd id="mastered">"{session.drill.mastery.count()} of {Skill.all.size}"</dd>
        </div>
        <div><dt>"Scrap"</dt><dd id="scrap">{length.in_feet(session.drill.scrap)}</dd></div>
      </dl>
    </header>
    if session.drill.is_cleared() { <Cleared/> }
    if session.drill.is_held_back() {
      <p id="held-back" class="alert warning" role="status">
        "You have every notch. To be cleared for the saw, {wording.owed(session.drill)}."
      </p>
    }
    <Job key={try_key(session.drill)} work={session.drill.work}/>
    <div class="panels">
      <Skills mastery={session.drill.mastery}/>
      <ScrapBin scrap={session.drill.scrap} entries={session.drill.entries}/>
    </div>
    if not session.drill.entries.is_empty() { <CutList entries={session.drill.entries}/> }
    <footer class="colophon">
      <p class="muted">"Your progress is kept in this browser."</p>
      <button disabled={session.drill.entries.is_empty()} on.click={start_over()}>
        "Start over"
      </button>
    </footer>
    <dialog.ConfirmDialog/>
  </main>
}

// When this changes, Job starts afresh, with an empty box, no lines and a new zoom. The numbers
// alone won't do, since a redraw, Start over or another tab can put another question under the same
// ones.
fn try_key(drill: Drill) -> (Int, Int, List<Length>) {
  (drill.number, drill.attempt, drill.work.right_answer())
}

action start_over() {
  skip if running

  detail = "This clears the notches, the scrap bin and the cut list."
  if await dialog.confirm(
    "Start over for a new hand?",
    detail: detail,
    accept: "Clear it all",
    is_destructive: true,
  ) {
    session.start_over()
  }
}

view Cleared() {
  <section class="cleared" role="status">
    <Icon name={icons.hard_hat}/>
    <div>
      <h2>"Cleared for the saw"</h2>
      <p>"You've mastered all six skills on a bare tape. Keep cutting to stay sharp."</p>
    </div>
  </section>
}

view Job(work: Work) {
  var pencil = Pencil(work.size())

  live question = work.first()
  live has_verdict = session.drill.answer is not none

  // The focus has brought its own control into view. Each of these scrolls no further than it must,
  // so the words win where the window can't hold everything.
  task bring_into_view {
    restart on @has_verdict

    await next_draw()
    for id in (if @has_verdict { ["end", "headline"] } else { ["bench", "words"] }) {
      Window.scroll_into_view(id)
    }
  }

  <section class="job" aria-labelledby="heading">
    <header id="words">
      <p class="eyebrow">"Cut {session.drill.number}"<Badge/></p>
      <h2 id="heading">{wording.heading(work)}</h2>
      <p id="story" class="muted">{wording.story(session.drill)}</p>
      if session.is_redrawn {
        <p id="redrawn" class="muted">
          "This browser can't save, so here's a new board in place of the one that was waiting."
        </p>
      }
    </header>
    if work is :order(order) and session.drill.answer is none {
      <Pieces order={order} pencil={edit @pencil}>
        <Bench pencil={edit @pencil}/>
      </Pieces>
    } else {
      <Bench pencil={edit @pencil}/>
    }
    <footer>
      if session.drill.entry() is some(entry) {
        <Verdict entry={entry}/>
      } else if work is :order(order) {
        <OrderAnswer order={order} pencil={edit @pencil}/>
      } else if @question.is_mark() {
        <MarkedAnswer question={@question} pencil={edit @pencil}/>
      } else {
        <TypedAnswer question={@question}/>
      }
    </footer>
  </section>
}

view Badge() {
  if session.drill.has_labels {
    if session.drill.is_another_try() { <span class="badge">"Another try"</span> }
    <span class="badge labeled">"Labels on: doesn't count toward mastery"</span>
  } else if session.drill.is_another_try() {
    <span class="badge">"Another try: doesn't count toward mastery"</span>
  } else if session.drill.purpose == :tiebreak {
    <span class="badge warning">"Tiebreak"</span>
  } else if session.drill.purpose == :recheck {
    <span class="badge success">"Labels off: this one counts"</span>
  }
}
