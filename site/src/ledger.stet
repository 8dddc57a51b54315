// A clip's evidence, hop by hop, for the player to look over after their call.
import ./clip { Clip }
import ./film
import ./motion { Flight }
import ./take { Hop }
import ./water { Water }

// `evidence` is this hop's, and `total` is that of the clip so far.
pub data Entry { flight: Flight, evidence: Int, total: Int }

// `fall` is how many steps the grains fell in all, and `drift` is how many more of their hops went
// with the current than against it.
pub type Ledger {
  pub readonly entries: List<Entry>,
  pub readonly fall: Int,
  pub readonly drift: Int,
}
  claim @fall + @drift == evidence_in(@entries)
  claim every i, entry in @entries { entry.total == evidence_in(@entries[..i + 1]) }
  claim every entry in @entries { 0.0 < entry.flight.middle < film.seconds }

spec fn evidence_in(entries: [Entry]) -> Int { entries.sum(entry => entry.evidence) }

spec fn drift_in(hops: [Hop], water: Water) -> Int {
  hops.count(hop => water.goes_with(hop.move)) - hops.count(hop => water.goes_against(hop.move))
}

pub fn Ledger.new(clip: Clip) -> Ledger {
  // The total is the evidence that the clip is scored by.
  claim if clip.evidence() returns evidence { result.fall + result.drift == evidence }

  // There's an entry for each hop as it's shown, and the drift is counted from those hops.
  claim if clip.shown() returns seen {
    result.entries.map(entry => entry.evidence) == seen.hops.map(hop => hop.evidence)
      and result.drift == drift_in(seen.hops, seen.water)
  }

  shown = clip.shown()
  flights = film.flights(shown)
  var entries = List<Entry>(), total = 0, fall = 0, drift = 0
  for i, hop in shown.hops {
    invariant entries.size == i and total == evidence_in(entries) and fall + drift == total
    invariant total == shown.hops[..i].sum(it => it.evidence)
    invariant drift == drift_in(shown.hops[..i], shown.water)
    invariant every j, entry in entries {
      entry.evidence == shown.hops[j].evidence
        and entry.total == evidence_in(entries[..j + 1])
        and 0.0 < entry.flight.middle < film.seconds
    }

    total += hop.evidence
    fall += shown.stills[i].fall(hop.move)
    drift += shown.water.push(hop.move)
    entries.push(Entry { flight: flights[i], evidence: hop.evidence, total })
  }

  Ledger { entries, fall, drift }
}

// A hop is counted once its grain is halfway.
pub fn Ledger.total_at(self, second: F64) -> Int {
  claim if second <= 0.0 { result == 0 }
  claim if second >= film.seconds { result == @fall + @drift }

  @entries.last_where(entry => entry.flight.middle <= second)?.total else 0
}

// The lowest and highest that the total goes, counting its start at zero.
pub fn Ledger.span(self) -> (Int, Int) {
  totals = @entries.map(entry => entry.total)
  (min(totals.min() else 0, 0), max(totals.max() else 0, 0))
}
