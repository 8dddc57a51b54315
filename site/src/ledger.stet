// A clip's evidence, hop by hop, for the player to look over after their call.
import ./clip { Clip }
import ./film
import ./motion { Flight }

// `evidence` is this hop's, and `total` is that of the clip so far.
pub data Entry { flight: Flight, evidence: Int, total: Int }

// `fall` is how many steps the grains fell in all, and `drift` is how many more of their hops went
// with the current than against it. The two add up to the clip's evidence.
pub data Ledger { entries: List<Entry>, fall: Int, drift: Int }

pub fn Ledger.new(clip: Clip) -> Ledger {
  shown = clip.shown()
  var entries = List<Entry>(), total = 0, fall = 0
  for i, flight in film.flights(shown) {
    hop = shown.hops[i]
    total += hop.evidence
    fall += shown.stills[i].fall(hop.move)
    entries.push(Entry { flight, evidence: hop.evidence, total })
  }

  Ledger { entries, fall, drift: total - fall }
}

// A hop is counted once its grain is halfway.
pub fn Ledger.total_at(self, second: F64) -> Int {
  @entries.last_where(entry => entry.flight.middle <= second)?.total else 0
}

// The lowest and highest that the total goes, counting its start at zero.
pub fn Ledger.span(self) -> (Int, Int) {
  totals = @entries.map(entry => entry.total)
  (min(totals.min() else 0, 0), max(totals.max() else 0, 0))
}
