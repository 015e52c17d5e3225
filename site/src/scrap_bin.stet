// The tally of wasted wood, with the latest offcuts drawn to scale.
import ./entry { Entry }
import ./length { foot, in_feet }
import ./question { stock }

const cents_per_foot = 90
const most_offcuts_shown = 6

// The price of some wood, to the nearest cent.
fn price(size: Int) -> Text {
  cents = (size * cents_per_foot + foot / 2) / foot
  "${cents / 100}.{(cents % 100).zero_pad(2)}"
}

pub view ScrapBin(scrap: Int, entries: [Entry]) {
  live misses = entries.flat_map(entry => entry.cuts()).filter(cut => not cut.is_right()).reversed()

  <section class="panel">
    <h2>"Scrap bin"</h2>
    <p id="tally"><b>{in_feet(scrap)}</b>" wasted, worth {price(scrap)} at {price(foot)} a foot"</p>
    <div class="bin">
      <Cart/>
      if scrap == 0 { <p>"It's empty. Measure twice, cut once."</p> }
      for at, cut in @misses[..min(@misses.size, most_offcuts_shown)] key at {
        <div class="offcut">
          <i style.width="{75.0 * F64(cut.waste()) / F64(stock)}%"></i>
          {in_feet(cut.waste())}
        </div>
      }
    </div>
  </section>
}

// An open bin on wheels, with mesh sides that the offcuts show through.
view Cart() {
  <svg viewBox="0 0 320 186" aria-hidden="true">
    <path class="sides" d="M 14 14 L 30 156 q 1 6 7 6 H 283 q 6 0 7 -6 L 306 14"/>
    for rib in 1..8 {
      <path class="rib" d="M {14.0 + 36.5 * F64(rib)} 14 L {30.0 + 32.5 * F64(rib)} 162"/>
    }
    <rect class="rim" x="2" y="4" width="316" height="11" rx="5"/>
    for x in [66, 254] { <circle class="wheel" cx={x} cy="173" r="9"/> }
  </svg>
}
