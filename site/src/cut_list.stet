// The latest tries, newest first, for a hand or his foreman to look back over.
import fields
import icons { Icon }
import extra/data_table { column }
import ./entry { Entry }
import ./feedback
import ./length { in_feet }
import ./wording { amount }
import ./work { Cut }

data Row {
  number: Int,
  attempt: Int,
  piece: Int,
  job: Text,
  right: Text,
  given: Text,
  finding: Text,
  scrap: Text,
}

pub Row is fields.Fields

// An order has a row for each piece, and only its first wrong one is explained.
fn row_for(entry: Entry, at: Int) -> Row {
  cut = entry.work.cut(entry.answer, at)
  var job: Text = match cut.question.task {
    _ if entry.work is :order(_) => "Order, piece {at + 1} of {entry.work.size()}"
    :read => "Read"
    :mark | :mark_next(_) => "Mark"
    :add_saw(_) => "Add the saw"
  }

  if entry.had_labels { job += ", with labels" }
  if entry.attempt > 1 { job += ", again" }

  Row {
    number: entry.number,
    attempt: entry.attempt,
    piece: at,
    job,
    right: amount(cut.question, cut.question.right_answer()),
    given: amount(cut.question, cut.answer),
    finding: if cut.is_right() {
      "Dead on"
    } else if at == entry.deciding_piece() {
      finding(cut)
    } else {
      feedback.how_far_off(cut)
    },
    scrap: if cut.is_right() { "None" } else { in_feet(cut.waste()) },
  }
}

fn finding(cut: Cut) -> Text {
  match cut.suspects() {
    [] => "An unusual miss"
    suspects => "Looks like {suspects.map(skill => skill.trouble).join(", or ")}"
  }
}

pub view CutList(entries: [Entry]) {
  var is_open = false

  <section class="panel">
    <h2>
      <button class="plain" aria-expanded={@is_open} on.click={@is_open = not @is_open}>
        "Cut list"<Icon name={if @is_open { icons.chevron_up } else { icons.chevron_down }}/>
      </button>
    </h2>
    if @is_open { <EntryTable entries={entries}/> }
  </section>
}

view EntryTable(entries: [Entry]) {
  live rows = entries.reversed()
    .flat_map(entry => List.filled_by(entry.work.size(), at => row_for(entry, at)))
  live columns = [
    column("number", "Cut"),
    column("job", "Job"),
    column("right", "Right", sortable: false),
    column("given", "Yours", sortable: false),
    column("finding", "Result", cell_class: "finding"),
    column("scrap", "Scrap", sortable: false),
  ]
  live table = data_table.table(@rows, row => "{row.number} {row.attempt} {row.piece}", @columns)

  <data_table.Table table={@table} label="Cuts"/>
  <data_table.Footer table={@table}/>
}
