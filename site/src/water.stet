// The chance of every hop.
//
// A grain that's nudged hops only if some number of coin flips all come up heads. That number is
// the hop's rarity, so its chance is exactly 1 in 2 ^ rarity, and is never zero.
import ./bed { Bed, Move }

// The current runs to the right, for this many gaps beyond the lip.
const current_reach = 20

// The water pours over the lip, which is the first column of the ledge that has begun to wear.
pub data Water { lip: Size }

// The flips that a gap asks of every hop, whichever way it goes. The rock behind the lip holds
// tight, the plunge pool churns, and the far pool is calm.
table grip(past_lip: Int) -> Size {
  -2     => 7
  -1     => 4
  0      => 1
  1..=19 => 0
  20..   => 1
  else   => 12
}

pub fn Water.has_current(self, gap: Size) -> Bool { @lip <= gap < @lip + current_reach }

pub spec fn Water.goes_with(self, move: Move) -> Bool {
  move.to == move.from + 1 and @has_current(move.from)
}

pub spec fn Water.goes_against(self, move: Move) -> Bool {
  move.from == move.to + 1 and @has_current(move.to)
}

// The current helps a hop downstream by one step, and hinders one upstream by as much.
pub fn Water.push(self, move: Move) -> Int {
  claim result == Int(@goes_with(move)) - Int(@goes_against(move))

  if not @has_current(move.gap()) { 0 } else if move.to > move.from { 1 } else { -1 }
}

// A hop takes one more flip for each step that it has to climb.
pub fn Water.rarity(self, bed: Bed, move: Move) -> Int {
  require bed.allows(move)
  claim result >= 0

  climb = -bed.fall(move) - @push(move)
  grip(move.gap() - @lip) + max(climb, 0)
}

// A hop's evidence, in bits. The hop is 2 ^ evidence times as likely as the one that undoes it.
pub fn Water.evidence(self, bed: Bed, move: Move) -> Int {
  require bed.allows(move)
  claim result == @rarity(bed.after(move), move.reversed()) - @rarity(bed, move)

  bed.fall(move) + @push(move)
}
