// Measures of points, and of the timing of a take's hops.
import math
import ../motion { Point }
import ../take { Take }

pub fn distance(a: Point, b: Point) -> F64 { (a.x - b.x).hypot(a.y - b.y) }

pub fn are_close(a: Point, b: Point) -> Bool { (a.x - b.x).hypot(a.y - b.y) < 0.000001 }

// These are positive if a take is busier toward its end, and if it waits longer for its first hop
// than it does after its last. Reversing the take changes the sign of each.
pub fn lateness(found: Take) -> F64 { math.sum(found.hops.map(hop => hop.time - 0.5)) }

pub fn hesitation(found: Take) -> F64 {
  found.hops[0].time - (1.0 - found.hops[found.hops.size - 1].time)
}

// How often the sign of a clue would call these takes forward. A tie counts as half.
pub fn share_above_zero(clues: [F64]) -> F64 {
  lead = clues.count(clue => clue > 0.000001) - clues.count(clue => clue < -0.000001)
  0.5 + 0.5 * F64(lead) / F64(clues.size)
}
