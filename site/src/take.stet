// A take is a short record of what the grains did, from which the evidence is worked out.
import ./bed { Bed, Grain, Move }
import ./water { Water }

// `time` runs from 0 at the start of the take to 1 at its end.
pub data Hop { move: Move, time: F64, evidence: Int }

// The same hop, as it looks when the film runs the other way.
pub fn Hop.reversed(self) -> Hop {
  Hop { move: @move.reversed(), time: 1.0 - @time, evidence: -@evidence }
}

// Whether the hop leads from one bed to the other, with the evidence that the chances give it.
spec fn leads(before: Bed, hop: Hop, after: Bed, water: Water) -> Bool {
  before.becomes(after, hop.move)
    and hop.evidence == water.rarity(after, hop.move.reversed()) - water.rarity(before, hop.move)
}

// `stills` has the bed before each hop, and after the last one.
pub type Take {
  pub readonly water: Water,
  pub readonly stills: List<Bed>,
  pub readonly hops: List<Hop>,
}
  claim @stills.size == @hops.size + 1
  // Each still follows from the one before by a hop that the water allows.
  claim every i in 0..@hops.size { leads(@stills[i], @hops[i], @stills[i + 1], @water) }
  // The hops are in the order of their times, which all lie within the take.
  claim every hop in @hops { 0.0 <= hop.time <= 1.0 }
  claim every i in 1..@hops.size { @hops[i - 1].time <= @hops[i].time }
  // No grain appears or vanishes.
  claim every still in @stills {
    every grain: Grain { still.copies_of(grain) == @stills[0].copies_of(grain) }
  }

pub fn Take.new(opening: Bed, water: Water) -> Take { Take { water, stills: [opening], hops: [] } }

pub fn Take.opening(self) -> read Bed { @stills[0] }

pub fn Take.closing(self) -> read Bed { @stills[@hops.size] }

pub fn Take.add(edit self, move: Move, time: F64) {
  require @closing().allows(move)
  proved require 0.0 <= time <= 1.0
  proved require every hop in @hops { hop.time <= time }
  claim @water == old @water and @opening() == old @opening()
  claim @hops.size == old @hops.size + 1
  claim every i, hop in old @hops { identical(@hops[i], hop) }
  claim @hops[@hops.size - 1].move == move and @hops[@hops.size - 1].time == time

  evidence = @water.evidence(@closing(), move)
  next = @closing().after(move)
  @stills.push(next)
  @hops.push(Hop { move, time, evidence })
}

// The evidence that this order is the true one, in bits. These hops are 2 ^ evidence times as
// likely as the hops that would undo them, so a negative number favors the other order.
pub fn Take.evidence(self) -> Int { @hops.sum(hop => hop.evidence) }

// The result is a Take, so the reversed film is one that the water could have made too.
pub fn Take.reversed(self) -> Take {
  claim result.stills == @stills.reversed()
  claim result.evidence() == -@evidence()
  claim result.hops.sum(hop => hop.evidence) == -@hops.sum(hop => hop.evidence)

  // Each hop comes as long after the start as it came before the end.
  claim every i, hop in result.hops { hop.time == 1.0 - @hops[@hops.size - 1 - i].time }

  hops = @hops.reversed().map(hop => hop.reversed())
  proof evidence_is_negated(@hops, hops)
  prove every i in 1..hops.size { hops[i - 1].time <= hops[i].time } by {
    order_is_reversed(@hops[hops.size - 1 - i].time, @hops[hops.size - i].time)
  }

  stills = @stills.reversed()
  prove every i, hop in hops { hop.time == 1.0 - @hops[@hops.size - 1 - i].time }
  prove every i in 0..hops.size { leads(stills[i], hops[i], stills[i + 1], @water) }

  Take { water: @water, stills, hops }
}

proof fn evidence_is_negated(hops: [Hop], undoing: [Hop]) {
  require undoing.size == hops.size
  require every i, hop in undoing { hop.evidence == -hops[hops.size - 1 - i].evidence }
  claim undoing.sum(hop => hop.evidence) == -hops.sum(hop => hop.evidence)

  if hops.size > 0 { evidence_is_negated(hops[1..], undoing[..hops.size - 1]) }
}

proof fn order_is_reversed(earlier: F64, later: F64) {
  require 0.0 <= earlier <= later <= 1.0
  claim 1.0 - later <= 1.0 - earlier
}
