// What became of an order: the board as it was cut, its totals, and each piece.
import fields
import extra/data_table { column }
import ./entry { Entry }
import ./feedback
import ./length { in_inches }
import ./order { Order }
import ./question { stock }
import ./verdict { Working }
import ./wording { amount }
import ./work { Cut }

pub view CutBoard(order: Order, entry: Entry) {
  live totals = order.totals(entry.answer)

  <div class="cut-board" role="img" aria-label="The board, as it was cut">
    for at, cut in entry.cuts() key at {
      (size, wasted) = (cut.answer, cut.waste())
      <span class="piece" style.width="{share(size)}%">
        <i class="good" style.flex-grow="{size - wasted}"></i>
        if wasted > 0 { <i class="scrap" style.flex-grow="{wasted}"></i> }
        // A sliver has no room for its number.
        if share(size) >= 6.0 { <b>"{at + 1}"</b> }
      </span>
      <i class="sawdust"></i>
    }
    <i class="left" style.width="{share(@totals.left)}%"></i>
  </div>
  <dl id="totals">
    <div><dt><i class="good"></i>"Good wood"</dt><dd>{total(@totals.good)}</dd></div>
    <div><dt><i class="scrap"></i>"Scrap"</dt><dd>{total(@totals.scrap)}</dd></div>
    <div><dt><i class="sawdust"></i>"Sawdust"</dt><dd>{total(@totals.sawdust)}</dd></div>
    <div><dt><i class="left"></i>"Left"</dt><dd>{total(@totals.left)}</dd></div>
  </dl>
  <PieceTable order={order} entry={entry}/>
}

fn share(size: Int) -> F64 { 100.0 * F64(size) / F64(stock) }

fn total(size: Int) -> Text {
  if size == 0 { "None" } else { in_inches(size) }
}

data Row { at: Int, name: Text, ordered: Text, given: Text, result: Text }

pub Row is fields.Fields

fn row_for(at: Int, cut: Cut) -> Row {
  Row {
    at,
    name: "Piece {at + 1}",
    ordered: amount(cut.question, cut.question.piece),
    given: amount(cut.question, cut.answer),
    result: feedback.result(cut),
  }
}

view PieceTable(order: Order, entry: Entry) {
  live cuts = entry.cuts()
  live rows = List.filled_by(@cuts.size, at => row_for(at, @cuts[at]))
  live columns = [
    column("name", "Piece", sortable: false),
    column("ordered", "Ordered", sortable: false),
    column("given", "As cut", sortable: false),
    column("result", "Result", sortable: false, cell_class: "wraps"),
    column("sum", "Its line", sortable: false, cell_class: "wraps", has_data: false),
  ]
  live table = data_table.table(@rows, row => row.name, @columns)

  <data_table.Table table={@table} label="Pieces as cut" class="piece-table in-pane">
    view cell(row, field) {
      if field == "sum" {
        <Working terms={feedback.placing(order, row.at)}/>
        if feedback.displaced(order, entry.answer, row.at) is some(note) {
          <p class="displaced muted">{note}</p>
        }
      } else {
        "{@table.cell_text(row, field)}"
      }
    }
  </data_table.Table>
}
