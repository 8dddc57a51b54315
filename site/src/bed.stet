// The bed of grains, and the one thing that can happen to it: a grain hops to the next column.

// A grain is known by a number that it keeps wherever it goes.
pub type Grain = Int

// The top grain of one column moves to the top of the column beside it.
pub data Move { from: Size, to: Size } where to == from + 1 or from == to + 1

pub fn Move.reversed(self) -> Move { Move { from: @to, to: @from } }

// The gap that the grain crosses. Gap n lies between columns n and n + 1.
pub fn Move.gap(self) -> Size { min(@from, @to) }

// Where a grain rests. Its height is in steps, and a step is half a grain.
pub data Spot { column: Int, height: Int }

// Odd columns sit one step higher than even ones, so that the grains nest as real ones do.
pub fn spot(column: Int, grains_below: Int) -> Spot {
  Spot { column, height: 2 * grains_below + column % 2 }
}

// Each column lists its grains from the bottom up, so no two grains can share a spot.
pub data Bed { columns: List<List<Grain>> }

// How many times this grain is in the bed.
pub spec fn Bed.copies_of(self, grain: Grain) -> Int {
  @columns.sum(column => column.count(other => other == grain))
}

pub fn Bed.allows(self, move: Move) -> Bool {
  move.from < @columns.size and move.to < @columns.size and @columns[move.from].size > 0
}

// The grain that a move would carry.
pub fn Bed.mover(self, move: Move) -> Grain {
  require @allows(move)

  @columns[move.from][@columns[move.from].size - 1]
}

pub fn Bed.takeoff(self, move: Move) -> Spot {
  require @allows(move)

  spot(move.from, @columns[move.from].size - 1)
}

pub fn Bed.landing(self, move: Move) -> Spot {
  require @allows(move)

  spot(move.to, @columns[move.to].size)
}

// How many steps the grain would fall. It's negative for a climb.
pub fn Bed.fall(self, move: Move) -> Int {
  require @allows(move)

  @takeoff(move).height - @landing(move).height
}

// Whether `next` is this bed with the move made, and with nothing else changed.
pub spec fn Bed.becomes(self, next: Bed, move: Move) -> Bool {
  @allows(move)
    and next.columns.size == @columns.size
    and @columns[move.from] == next.columns[move.from] + [@mover(move)]
    and next.columns[move.to] == @columns[move.to] + [@mover(move)]
    and every i in 0..@columns.size {
      i == move.from or i == move.to or next.columns[i] == @columns[i]
    }
}

pub fn Bed.hop(edit self, move: Move) {
  require @allows(move)
  claim (old self).becomes(self, move)

  // No grain appears or vanishes.
  claim every grain: Grain { @copies_of(grain) == old @copies_of(grain) }

  mover = @mover(move)
  _ = @columns[move.from].pop()
  @columns[move.to].push(mover)
}

pub fn Bed.after(self, move: Move) -> Bed {
  require @allows(move)

  var next = self
  next.hop(move)
  next
}

// Every hop has a reverse, which carries the same grain back and leaves the bed as it was.
pub proof fn hop_is_undone(before: Bed, after: Bed, move: Move) {
  require before.becomes(after, move)
  claim after.becomes(before, move.reversed())
  claim after.mover(move.reversed()) == before.mover(move)
}
