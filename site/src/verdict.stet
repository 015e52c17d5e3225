// What became of an answer.
import icons { Icon }
import ./controls { ignore_held_enter }
import ./cut_board { CutBoard }
import ./entry { Entry }
import ./feedback { Term }
import ./session

pub view Verdict(entry: Entry) {
  live cut = entry.deciding()
  live is_single = entry.work is :single(_)

  <div class="verdict" class.missed={not @cut.is_right()}>
    <div id="finding">
      <h3 id="headline">
        <Icon name={if @cut.is_right() { icons.circle_check } else { icons.circle_x }}/>
        {feedback.headline(entry)}
      </h3>
      if @cut.is_right() {
        <p class="credit">{feedback.credit(session.drill)}</p>
        if feedback.outlook(session.drill) is some(note) { <p class="muted">{note}</p> }
      } else {
        (kind, how) = feedback.diagnosis(@cut)
        <p class="diagnosis"><strong>{kind}</strong>" {how}"</p>
        if @is_single { <p class="cost muted">{feedback.cost(@cut)}</p> }
      }
    </div>
    <div class="onward">
      if @is_single { <Working terms={feedback.working(@cut.question)}/> }
      <div class="choices">
        <button
          class="primary"
          autofocus
          aria-describedby="finding"
          on.keydown={ignore_held_enter(event)}
          on.click={session.advance()}
        >
          "Next board"<Icon name={icons.arrow_right}/>
        </button>
        if session.drill.can_try_again() {
          <button on.click={session.try_again(entry)}>"Try it again"</button>
        }
        if session.drill.can_take_order() {
          <button on.click={session.take_order()}>"Take an order"</button>
        }
      </div>
    </div>
  </div>
  if entry.work is :order(order) { <CutBoard order={order} entry={entry}/> }
}

pub view Working(terms: [Term]) {
  <p class="working">
    for term in terms {
      <span class="step">
        if term.sign != "" { <span class="sign">{term.sign}</span> }
        <span class="term"><b>{term.value}</b><small>{term.meaning}</small></span>
      </span>
    }
  </p>
}
