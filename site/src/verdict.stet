// What became of an answer.
import icons { Icon }
import ./cut_board { CutBoard }
import ./entry { Entry }
import ./feedback { Term }
import ./mastery { notches_needed }
import ./session

pub view Verdict(entry: Entry) {
  live cut = entry.deciding()
  live is_single = entry.work is :single(_)

  <div class="verdict" class.missed={not @cut.is_right()}>
    <div id="finding">
      <h3 id="headline">
        <Icon name={if @cut.is_right() { icons.circle_check } else { icons.circle_x }}/>
        {if @is_single { feedback.headline(@cut) } else { feedback.order_headline(entry) }}
      </h3>
      if @cut.is_right() {
        <p class="credit">{credit()}</p>
        if session.drill.is_another_try() or not session.drill.misses.is_empty() {
          if not session.drill.can_take_order() {
            <p class="muted">"The next board follows up on an earlier miss."</p>
          }
        } else if session.drill.interrupts_lessons {
          <p class="muted">"No habit showed this time, so it's back to the lessons."</p>
        } else if session.drill.purpose == :tiebreak {
          <p class="muted">"No habit showed, so we'll call that miss a one-off."</p>
        }
      } else {
        (kind, how) = feedback.diagnosis(@cut)
        <p class="diagnosis"><strong>{kind}</strong>" {how}"</p>
        if @is_single { <p class="cost muted">{feedback.cost(@cut)}</p> }
      }
    </div>
    <div class="onward">
      if @is_single { <Working terms={feedback.working(@cut.question)}/> }
      <div class="choices">
        // An Enter that's still held from the answer mustn't skip the verdict.
        <button
          class="primary"
          autofocus
          aria-describedby="finding"
          on.keydown={if event.repeat and event.key == "Enter" { event.prevent_default() }}
          on.click={session.advance()}
        >
          "Next board"<Icon name={icons.arrow_right}/>
        </button>
        if session.drill.can_try_again() {
          <button on.click={session.try_again(entry)}>"Try it again"</button>
        }
        if session.drill.can_take_order() {
          <button on.click={session.take_order()}>"Take an order"</button>
        }
      </div>
    </div>
  </div>
  if entry.work is :order(order) { <CutBoard order={order} entry={entry}/> }
}

pub view Working(terms: [Term]) {
  <p class="working">
    for term in terms {
      <span class="step">
        if term.sign != "" { <span class="sign">{term.sign}</span> }
        <span class="term"><b>{term.value}</b><small>{term.meaning}</small></span>
      </span>
    }
  </p>
}

fn credit() -> Text {
  if session.drill.has_labels {
    return "The labels were on, so that one doesn't count toward mastery."
  }

  if session.drill.is_another_try() {
    return "You'd seen the answer, so that one doesn't count toward mastery."
  }

  skill = session.drill.skill
  if session.drill.mastery.has(skill) { return "{skill.title}: mastered." }
  "{skill.title}: {session.drill.mastery.notches(skill)} of {notches_needed} notches."
}
