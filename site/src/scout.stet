// Finds a take with about as much evidence as is wanted, by running the simulation many times.
//
// Whatever is asked of a take is the same for its reverse, apart from the sign of its evidence. It
// runs for a time that's fixed beforehand, since stopping at a target would mark which end is last.
import random { Rng }
import ./bed { Bed, Move }
import ./falls { Stretch }
import ./take { Take }
import ./water { Water }

const most_trials = 3000
const fewest_hops = 4

// A trial has a few hundred at most. The limit keeps their times clear of rounding.
type Nudges = Int where 1 <= it <= 1_000_000

// `nudge` counts the nudges that came before the one that made this hop.
data Cue { move: Move, nudge: Int }

// A run of the simulation, which is much cheaper to keep than a Take.
type Trial { nudges: Nudges, cues: List<Cue>, evidence: Int, moves_lip: Bool }
  claim every cue in @cues { 0 <= cue.nudge < @nudges }
  claim every later in 0..@cues.size {
    every earlier in 0..later { @cues[earlier].nudge < @cues[later].nudge }
  }

// `wanted` is in bits. If no run has that much, this returns the nearest that it saw.
pub fn find_take(bed: Bed, wanted: Size, edit rng: Rng) -> Take {
  claim result.opening() == bed and result.water == falls.water_over(bed)

  // The take is a whole trial, with nothing trimmed or retimed afterward.
  claim last Trial.replayed returned found and identical(result, found)
  claim before Trial.replayed(chosen) {
    any run_for returned trial { identical(trial, chosen) }
  }

  // Every trial runs on this bed, and under the water that the take's evidence is counted by.
  claim before run_for(_, from, under) { from == bed and under == falls.water_over(bed) }

  water = falls.water_over(bed)
  target = if is_fluke(wanted, edit rng) { -wanted } else { wanted }
  var best = run_trial(bed, water, wanted, edit rng)
  for _ in 1..most_trials {
    invariant any run_for returned tried { identical(tried, best) }

    if best.distance_from(target) <= wanted / 10 { break }
    trial = run_trial(bed, water, wanted, edit rng)
    if trial.distance_from(target) < best.distance_from(target) { best = trial }
  }

  best.replayed(bed, water)
}

fn Trial.replayed(self, opening: Bed, water: Water) -> Take {
  claim result.opening() == opening and result.water == water

  // The take has all of the trial's hops, each at the time of its nudge.
  claim result.hops.size == @cues.size
  claim every i, cue in @cues {
    result.hops[i].move == cue.move and result.hops[i].time == time_of(cue.nudge, @nudges)
  }

  var found = Take(opening, water)
  for i, cue in @cues {
    invariant found.opening() == opening and found.water == water and found.hops.size == i

    // The earlier hops have earlier nudges, so this one's time is in order.
    invariant every j in 0..i {
      found.hops[j].move == @cues[j].move and found.hops[j].time == time_of(@cues[j].nudge, @nudges)
    }

    found.add(cue.move, time_of(cue.nudge, @nudges))
  }

  found
}

// Each nudge gets an equal share of the take, and comes in the middle of it.
fn time_of(nudge: Int, nudges: Nudges) -> F64 {
  claim if 0 <= nudge < nudges { 0.0 <= result <= 1.0 }

  (F64(nudge) + 0.5) / F64(nudges)
}

// Run backward, a take's nudges come at the same times as they did, apart from rounding.
pub proof fn nudges_are_timed_alike_both_ways(nudge: Int, nudges: Nudges) {
  require 0 <= nudge < nudges
  claim (1.0 - time_of(nudge, nudges) - time_of(nudges - 1 - nudge, nudges)).abs() <= 1e-12
}

// A fluke is a take whose evidence points the wrong way. The hops' chances say that there's one
// for every 2 ^ bits takes that point the right way, if either end is as likely to be the start.
// In a settled pool that isn't so, and flukes are too common, so they're asked for at those odds.
fn is_fluke(bits: Size, edit rng: Rng) -> Bool { rng.chance(1.0 / (1.0 + F64(bits).exp2())) }

// A faint clip should be a few jostling grains, and neither a still picture nor a swarm. The lip
// has to end where it began, since the water is frozen there, and would otherwise mark the start.
fn Trial.distance_from(self, target: Int) -> Int {
  most_hops = 10 + target.abs() / 4
  is_watchable = fewest_hops <= @cues.size <= most_hops and not @moves_lip
  (@evidence - target).abs() + (if is_watchable { 0 } else { 1000 })
}

// A trial is judged by how many hops it has, what they add up to and whether the lip moved, and
// never by when they came. So its reverse would be judged the same, if the opposite evidence were
// wanted.
pub proof fn a_reverse_is_judged_alike(trial: Trial, other: Trial, wanted: Size) {
  require other.cues.size == trial.cues.size and other.evidence == -trial.evidence
  require other.moves_lip == trial.moves_lip
  claim if trial.distance_from(wanted) returns distance { other.distance_from(-wanted) == distance }
}

// Only the grains in one stretch are nudged, so that none crosses the edge of the close-up.
fn run_trial(opening: Bed, water: Water, wanted: Size, edit rng: Rng) -> Trial {
  stretch = choose_stretch(water, edit rng)

  // A large collapse needs longer to happen.
  nudges = rng.between(2, 7 + min(wanted, 200) / 20) * stretch.sweep()
  run_for(nudges, opening, water, stretch, edit rng)
}

fn run_for(nudges: Nudges, opening: Bed, water: Water, stretch: Stretch, edit rng: Rng) -> Trial {
  // It never stops early, whatever the grains do.
  claim falls.nudge.calls.size == nudges and result.nudges == nudges

  // The water and the stretch stay as they are.
  claim before falls.nudge(_, over, within) { over == water and within == stretch }

  // Each cue is the hop that its nudge made, and no hop is left out.
  claim every cue in result.cues { falls.nudge.calls[cue.nudge].result == some(some(cue.move)) }
  claim result.cues.size == falls.nudge.calls.count(call => call.result is some(some(_)))

  var bed = copy opening, cues = List<Cue>(), evidence = 0
  for nudge in 0..nudges {
    invariant falls.nudge.calls.size == nudge
    invariant every cue in cues {
      0 <= cue.nudge < nudge and falls.nudge.calls[cue.nudge].result == some(some(cue.move))
    }

    move = falls.nudge(bed, water, stretch, edit rng) else continue
    evidence += water.evidence(bed, move)
    cues.push(Cue { move, nudge })
    bed.hop(move)
  }

  Trial { nudges, cues, evidence, moves_lip: falls.water_over(bed) != water }
}

// The face of the ledge is narrow, so it gets more than its share of the trials.
fn choose_stretch(water: Water, edit rng: Rng) -> Stretch {
  gaps = rng.between(4, 10)
  last = falls.everywhere.gaps - gaps
  face = (water.lip - 1).clamp(0, last)
  Stretch { first_gap: if rng.below(3) == 0 { face } else { rng.between(face, last) }, gaps }
}
