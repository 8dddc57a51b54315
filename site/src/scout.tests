import random

fn worn_bed(edit rng: Rng) -> Bed {
  var bed = falls.fresh_ledge()
  falls.erode(edit bed, 150, edit rng)
  bed
}

test "a take holds the evidence that was wanted, and starts from the bed as it is" {
  var rng = random.new(3)
  bed = worn_bed(edit rng)
  for wanted in [0, 1, 2, 3, 4, 6, 9, 15, 25] {
    found = find_take(bed, wanted, edit rng)
    expect (found.evidence().abs() - wanted).abs() <= wanted / 10
    expect found.hops.size >= fewest_hops
    expect found.opening() == bed
  }
}

test "a take is still found when none can hold as much as was wanted" {
  var rng = random.new(4)
  found = find_take(worn_bed(edit rng), 100_000, edit rng)
  expect 25 < found.evidence() < 1000
}

// The page tells the player that 2 bits are odds of 4 to 1, so that has to be how often they hold.
test "the evidence points the right way as often as its odds say" {
  set_time_limit(120s)
  var rng = random.new(5)
  bed = worn_bed(edit rng)
  for (bits, share) in [(1, 2.0 / 3.0), (2, 0.8), (4, 16.0 / 17.0)] {
    var right = 0
    for _ in 0..400 {
      if find_take(bed, bits, edit rng).evidence() > 0 { right += 1 }
    }

    expect (F64(right) / 400.0).is_near(share, 0.05)
  }
}
