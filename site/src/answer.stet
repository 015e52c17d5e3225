// The controls for giving an answer.
import ./question { Question }
import ./session
import ./written

pub view TypedAnswer(question: Question) {
  var typed = ""
  var advice = ""

  fn submit() {
    answer = written.parse(@typed) catch problem {
      @advice = problem.advice
      return
    }

    if question.allows(answer) {
      session.submit(answer)
    } else {
      @advice = "A board has to be longer than nothing."
    }
  }

  <form on.submit={submit()}>
    <input
      aria-label="Length"
      aria-describedby="advice"
      aria-invalid={@advice != ""}
      placeholder="Length"
      autofocus
      autocomplete="off"
      autocapitalize="off"
      spellcheck="false"
      value={edit @typed}
      on.input={@advice = ""}
    />
    <button class="primary">"Cut it"</button>
    <p id="advice" role="status" class={if @advice == "" { "muted" } else { "danger" }}>
      if @advice == "" {
        "Write it your way: 70 1/2, 70 8/16, 70.5 or 5' 10 1/2\""
      } else {
        {@advice}
      }
    </p>
  </form>
}
