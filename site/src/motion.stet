// Where grains are in the picture. Lengths are in grains, and y is measured upward.
import ./bed { Bed, Grain, Move, Spot }

// Nested grains stand a little closer than their own width.
pub const column_width = 0.88

// No part of a grain is painted farther than this from its center.
pub const grain_radius = 0.585

pub data Point { x: F64, y: F64 }

pub data Sprite { grain: Grain, at: Point }

// How many times this grain is in the picture.
pub spec fn copies_in(sprites: [Sprite], grain: Grain) -> Int {
  sprites.count(sprite => sprite.grain == grain)
}

pub fn column_x(column: F64) -> F64 { (column + 0.5) * column_width }

pub fn center(spot: Spot) -> Point {
  Point { x: column_x(F64(spot.column)), y: F64(spot.height) / 2.0 + 0.5 }
}

pub fn at_rest(still: Bed) -> List<Sprite> {
  claim every grain: Grain { copies_in(result, grain) == still.copies_of(grain) }

  var sprites = List<Sprite>()
  for column, grains in still.columns {
    spec before = sprites
    for below, grain in grains {
      invariant every each_grain: Grain {
        copies_in(sprites, each_grain)
          == copies_in(before, each_grain) + grains[..below].count(other => other == each_grain)
      }

      sprites.push(Sprite { grain, at: center(bed.spot(column, below)) })
    }
  }

  sprites
}

// A hop as it's drawn. `middle` is the second at which the grain is halfway.
pub data Flight { grain: Grain, from: Point, to: Point, middle: F64 }

// No flight takes more seconds than this.
pub const longest_flight = 0.8

pub fn Flight.new(before: Bed, move: Move, middle: F64) -> Flight {
  (from, to) = (center(before.takeoff(move)), center(before.landing(move)))
  Flight { grain: before.mover(move), from, to, middle }
}

fn Flight.drop(self) -> F64 { (@from.y - @to.y).abs() }

// How much of the flight is over at this second, from 0 to 1.
pub fn Flight.progress(self, second: F64) -> F64 {
  duration = min(0.32 + 0.11 * @drop().sqrt(), longest_flight)
  ((second - @middle) / duration + 0.5).clamp(0.0, 1.0)
}

pub fn Flight.is_under_way(self, second: F64) -> Bool { 0.0 < @progress(second) < 1.0 }

// The path is laid out from its high end, whichever end the grain starts at. So a climb is exactly
// a fall run backward, and the way that a grain moves can't give the direction away.
pub fn Flight.point(self, progress: F64) -> Point {
  is_fall = @from.y > @to.y
  (high, low) = if is_fall { (@from, @to) } else { (@to, @from) }
  down = if is_fall { progress } else { 1.0 - progress }

  // A long fall clears the edge early, so that it doesn't cut through the column that it left.
  across = 1.0 - (1.0 - down).pow(1.0 + @drop() / 3.0)
  arc = 1.5 + @drop()
  Point {
    x: high.x + (low.x - high.x) * across,
    y: high.y + (low.y - high.y) * down + arc * down * (1.0 - down),
  }
}

// Moves a point by as much as the flight moves its grain between two stages of its progress. If a
// grain hops again before it has landed, its flights add up to one smooth path.
pub fn Flight.carry(self, point: Point, from: F64, to: F64) -> Point {
  (start, end) = (@point(from), @point(to))
  Point { x: point.x + end.x - start.x, y: point.y + end.y - start.y }
}
