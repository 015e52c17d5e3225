// The pieces of an order, of which he picks one at a time to set its line.
import icons { Icon }
import widgets/tabs
import ./order { Order }
import ./pencil { Pencil }
import ./wording

// The children are the bench.
pub view Pieces(order: Order, edit pencil: Pencil, children: view()) {
  <tabs.Tabs
    id="pieces"
    class="pieces"
    aria-label="Pieces"
    items={List.filled_by(order.items.size, at => at)}
    selected={@pencil.current}
    on.select={@pencil.turn_to(value)}
    on.click={Window.focus("bench")}
  >
    view label(at) {
      <small>
        "Piece {at + 1}"
        if @pencil.lines[at] is not none {
          <Icon name={icons.pencil}/><span class="sr-only">", line set"</span>
        }
      </small>
      <b>{wording.amount(order.question(at), order.items[at].piece)}</b>
    }
  </tabs.Tabs>
  <tabs.Panel id="pieces" class="on-bench">children()</tabs.Panel>
}
