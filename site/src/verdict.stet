// What became of an answer.
import icons { Icon }
import ./feedback
import ./mastery { notches_needed }
import ./session
import ./work { Cut }

pub view Verdict(cut: Cut) {
  <div class="verdict" class.missed={not cut.is_right()}>
    <div id="finding">
      <h3>
        <Icon name={if cut.is_right() { icons.circle_check } else { icons.circle_x }}/>
        {feedback.headline(cut)}
      </h3>
      if cut.is_right() {
        <p class="credit">{credit()}</p>
        if session.drill.interrupts_lessons {
          <p class="muted">"No habit showed this time, so it's back to the lessons."</p>
        } else if session.drill.purpose == :tiebreak {
          <p class="muted">"No habit showed, so we'll call that miss a one-off."</p>
        }
      } else {
        (kind, how) = feedback.diagnosis(cut)
        <p class="diagnosis"><strong>{kind}</strong>" {how}"</p>
        <p class="cost muted">{feedback.cost(cut)}</p>
      }
    </div>
    <div class="onward">
      <p class="working">
        for term in feedback.working(cut.question) {
          <span class="step">
            if term.sign != "" { <span class="sign">{term.sign}</span> }
            <span class="term"><b>{term.value}</b><small>{term.meaning}</small></span>
          </span>
        }
      </p>
      // An Enter that's still held from the answer mustn't skip the verdict.
      <button
        class="primary"
        autofocus
        aria-describedby="finding"
        on.keydown={if event.repeat and event.key == "Enter" { event.prevent_default() }}
        on.click={session.advance()}
      >
        "Next board"<Icon name={icons.arrow_right}/>
      </button>
    </div>
  </div>
}

fn credit() -> Text {
  if session.drill.has_labels {
    return "The labels were on, so that one doesn't count toward mastery."
  }

  skill = session.drill.skill
  if session.drill.mastery.has(skill) { return "{skill.title}: mastered." }
  "{skill.title}: {session.drill.mastery.notches(skill)} of {notches_needed} notches."
}
