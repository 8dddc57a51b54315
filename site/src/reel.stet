// The whole waterfall, running live. It remembers every hop, so that it can be wound back.
import random { Rng }
import ./bed { Bed, Grain, Move }
import ./falls
import ./motion { Flight, Sprite, longest_flight }

const nudges_per_second = 600.0

// The reel stops before the ledge is gone.
const last_lip = 14

data Record { nudge: Int, move: Move, flight: Flight }

pub type Reel {
  pub readonly bed: Bed,
  pub readonly second: F64 = 0.0,
  nudges: Int = 0,
  past: List<Record> = [],
  rng: Rng,
}
  // No grain appears or vanishes, whichever way it's wound.
  claim falls.has_every_grain(@bed)

pub fn Reel.new(seed: Int) -> Reel { Reel { bed: falls.fresh_ledge(), rng: random.new(seed) } }

pub fn Reel.is_worn(self) -> Bool { falls.water_over(@bed).lip <= last_lip }

// Runs the simulation on, or undoes its hops if `seconds` is negative.
pub fn Reel.wind(edit self, seconds: F64) {
  @second = max(@second + seconds, 0.0)
  due = (@second * nudges_per_second).to_int_clamped()
  while @nudges < due { @nudge() }
  while @past.last() is some(last) and last.nudge >= due {
    @bed.hop(last.move.reversed())
    _ = @past.pop()
  }

  @nudges = due
}

fn Reel.nudge(edit self) {
  if falls.nudge(@bed, falls.water_over(@bed), falls.everywhere, edit @rng) is some(move) {
    middle = F64(@nudges) / nudges_per_second + longest_flight / 2.0
    @past.push(Record { nudge: @nudges, move, flight: Flight(@bed, move, middle) })
    @bed.hop(move)
  }

  @nudges += 1
}

// The bed already has each grain where it will land, so those in flight are carried back from
// there.
pub fn Reel.sprites(self) -> List<Sprite> {
  claim every grain: Grain { motion.copies_in(result, grain) == @bed.copies_of(grain) }

  var flying = Map<Int, List<Flight>>()
  for record in reverse @past {
    if record.flight.middle < @second - longest_flight / 2.0 { break }
    flying.get_or_insert(record.flight.grain, []).push(record.flight)
  }

  var sprites = motion.at_rest(@bed)
  for edit sprite in sprites {
    flights = flying.get(sprite.grain) else continue
    for flight in flights {
      sprite.at = flight.carry(sprite.at, 1.0, flight.progress(@second))
    }
  }

  sprites
}
