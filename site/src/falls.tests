import random

test "the water wears the ledge back, and spreads its grains into the pool" (seed: u32) {
  var bed = fresh_ledge(), rng = random.new(seed)
  erode(edit bed, 300, edit rng)
  expect 10 < water_over(bed).lip < ledge_width - 1

  in_pool = bed.columns[ledge_width..].sum(column => column.size)
  expect in_pool > (width - ledge_width) * pool_floor + 20
}

// All of the evidence rests on this: the simulation hops as often as the rarities say.
test "each hop is made as often as its rarity says" {
  bed = Bed { columns: [[1, 2, 3, 4], [5], [6]] }
  stretch = Stretch { first_gap: 0, gaps: 2 }
  var rng = random.new(1), made = Map<Move, Int>()
  for _ in 0..256_000 {
    if nudge(bed, Water { lip: 0 }, stretch, edit rng) is some(move) {
      made.get_or_insert(move, 0) += 1
    }
  }

  // Each of the four moves is tried about 64,000 times.
  for (from, to, expected) in [(0, 1, 32_000), (1, 2, 64_000), (2, 1, 4000), (1, 0, 125)] {
    count = made.get(Move { from, to }) else 0
    expect F64(count).is_near(F64(expected), 4.0 * F64(expected).sqrt())
  }
}

test "no two grains have the same number" {
  expect Set.of(fresh_ledge().columns.flat_map(column => column)).size == 28 * 22 + 52 * 4
}

test "every gap of a stretch is tried equally often, both ways" {
  var rng = random.new(2), tried = Map<Move, Int>()
  for _ in 0..40_000 {
    tried.get_or_insert(choose_move(Stretch { first_gap: 30, gaps: 10 }, edit rng), 0) += 1
  }

  expect tried.size == 20
  expect tried.all((_, count) => F64(count).is_near(2000.0, 4.0 * 2000.0.sqrt()))
}
