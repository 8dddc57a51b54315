// Finds a take with about as much evidence as is wanted, by running the simulation many times.
//
// Whatever is asked of a take is the same for its reverse, apart from the sign of its evidence. It
// runs for a time that's fixed beforehand, since stopping at a target would mark which end is last.
import random { Rng }
import ./bed { Bed, Move }
import ./falls { Stretch }
import ./take { Take }
import ./water { Water }

const most_trials = 3000
const fewest_hops = 4

data Cue { move: Move, time: F64 }

// A run of the simulation, which is much cheaper to keep than a Take.
data Trial { cues: List<Cue> = [], evidence: Int = 0 }

// `wanted` is in bits. If no run has that much, this returns the nearest that it saw.
pub fn find_take(bed: Bed, wanted: Size, edit rng: Rng) -> Take {
  water = falls.water_over(bed)
  target = if is_fluke(wanted, edit rng) { -wanted } else { wanted }
  var best = run_trial(bed, water, wanted, edit rng)
  for _ in 1..most_trials {
    if best.distance_from(target) <= wanted / 10 { break }
    trial = run_trial(bed, water, wanted, edit rng)
    if trial.distance_from(target) < best.distance_from(target) { best = trial }
  }

  var found = Take(bed, water)
  for cue in best.cues { found.add(cue.move, cue.time) }

  found
}

// A fluke is a take whose evidence points the wrong way. The hops' chances say that there's one
// for every 2 ^ bits takes that point the right way, if either end is as likely to be the start.
// In a settled pool that isn't so, and flukes are too common, so they're asked for at those odds.
fn is_fluke(bits: Size, edit rng: Rng) -> Bool { rng.chance(1.0 / (1.0 + F64(bits).exp2())) }

// A faint clip should be a few jostling grains, and neither a still picture nor a swarm.
fn Trial.distance_from(self, target: Int) -> Int {
  most_hops = 10 + target.abs() / 4
  is_watchable = fewest_hops <= @cues.size <= most_hops
  (@evidence - target).abs() + (if is_watchable { 0 } else { 1000 })
}

// Only the grains in one stretch are nudged, so that none crosses the edge of the close-up.
fn run_trial(opening: Bed, water: Water, wanted: Size, edit rng: Rng) -> Trial {
  stretch = choose_stretch(water, edit rng)

  // A large collapse needs longer to happen.
  nudges = rng.between(2, 7 + min(wanted, 200) / 20) * stretch.sweep()
  var bed = copy opening, trial = Trial {}
  for i in 0..nudges {
    move = falls.nudge(bed, water, stretch, edit rng) else continue
    trial.evidence += water.evidence(bed, move)
    trial.cues.push(Cue { move, time: (F64(i) + 0.5) / F64(nudges) })
    bed.hop(move)
  }

  trial
}

// The face of the ledge is narrow, so it gets more than its share of the trials.
fn choose_stretch(water: Water, edit rng: Rng) -> Stretch {
  gaps = rng.between(4, 10)
  last = falls.everywhere.gaps - gaps
  face = (water.lip - 1).clamp(0, last)
  Stretch { first_gap: if rng.below(3) == 0 { face } else { rng.between(face, last) }, gaps }
}
