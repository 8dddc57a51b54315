// The waterfall as a whole: a ledge, a pool, and the nudges that wear the one into the other.
import random { Rng }
import ./bed { Bed, Grain, Move }
import ./water { Water }

pub const width = 80
pub const ledge_width = 28
pub const ledge_height = 22
const pool_floor = 4

// The lip moves back once its column has lost this many grains.
const wear = 2

// A grain's number tells which layer of the rock it began in.
pub fn layer_of(grain: Grain) -> Int { grain % ledge_height }

pub fn fresh_ledge() -> Bed {
  Bed { columns: List.filled_by(width, column => fresh_column(column)) }
}

fn fresh_column(column: Int) -> List<Grain> {
  height = if column < ledge_width { ledge_height } else { pool_floor }
  List.filled_by(height, layer => column * ledge_height + layer)
}

// Whether the bed has just the grains that the ledge began with.
pub spec fn has_every_grain(bed: Bed) -> Bool {
  every grain: Grain { bed.copies_of(grain) == fresh_ledge().copies_of(grain) }
}

// Where the water pours, now that the ledge has worn to this shape.
pub fn water_over(bed: Bed) -> Water {
  lip = bed.columns.find_where(column => column.size <= ledge_height - wear)
  Water { lip: lip else panic("there are too few grains to fill every column") }
}

// A run of neighboring gaps.
pub data Stretch { first_gap: Size, gaps: Size } where gaps >= 1

pub const everywhere = Stretch { first_gap: 0, gaps: width - 1 }

// The number of nudges in which each gap is tried once in each direction, on average.
pub fn Stretch.sweep(self) -> Int { 2 * @gaps }

// Nudges a grain toward one of the stretch's gaps, and returns its move if it's going to hop. Every
// gap and both directions are tried equally often, so only the rarities favor one hop over another.
pub fn nudge(bed: Bed, water: Water, stretch: Stretch, edit rng: Rng) -> Move? {
  claim if result is some(move) { bed.allows(move) }
  claim choose_move.calls.size == 1 and are_all_heads.calls.size <= 1

  // The flips alone decide whether an allowed move is made, so none is too rare to happen.
  claim last choose_move returned move
    and if bed.allows(move) {
      last are_all_heads(flips) returned hops
        and flips == water.rarity(bed, move)
        and result == if hops { some(move) } else { none }
    } else {
      result is none
    }

  move = choose_move(stretch, edit rng)
  if bed.allows(move) and are_all_heads(water.rarity(bed, move), edit rng) { move } else { none }
}

fn choose_move(stretch: Stretch, edit rng: Rng) -> Move {
  claim stretch.first_gap <= result.gap() < stretch.first_gap + stretch.gaps

  gap = stretch.first_gap + rng.below(stretch.gaps)
  downstream = Move { from: gap, to: gap + 1 }
  if rng.below(2) == 0 { downstream } else { downstream.reversed() }
}

// Flipping real coins keeps even the smallest chance exact, where a float would round it to zero.
pub fn are_all_heads(flips: Int, edit rng: Rng) -> Bool {
  claim before Rng.below(_, sides) { sides == 2 }
  claim result == not Rng.below returned 0
  claim if result { Rng.below.calls.size == max(flips, 0) }
  claim Rng.below.calls.size <= max(flips, 0)

  for flipped in 0..flips {
    invariant Rng.below.calls.size == flipped and not Rng.below returned 0

    if rng.below(2) == 0 { return false }
  }

  true
}

// Lets the water work on the whole bed for a while.
pub fn erode(edit bed: Bed, sweeps: Int, edit rng: Rng) {
  claim every grain: Grain { bed.copies_of(grain) == old bed.copies_of(grain) }

  for _ in 0..sweeps {
    invariant every grain: Grain { bed.copies_of(grain) == old bed.copies_of(grain) }

    water = water_over(bed)
    for _ in 0..everywhere.sweep() {
      if nudge(bed, water, everywhere, edit rng) is some(move) { bed.hop(move) }
    }
  }
}
