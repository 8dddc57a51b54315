import random
import ./helpers/measures { hesitation, lateness, share_above_zero }

fn worn_bed(edit rng: Rng) -> Bed {
  var bed = falls.fresh_ledge()
  falls.erode(edit bed, 150, edit rng)
  bed
}

test "a take holds the evidence that was wanted, and starts from the bed as it is" {
  var rng = random.new(each(0, 2, 5))
  bed = worn_bed(edit rng)
  for wanted in [0, 1, 2, 3, 4, 6, 9, 15, 25] {
    found = find_take(bed, wanted, edit rng)
    expect (found.evidence().abs() - wanted).abs() <= wanted / 10
    expect found.hops.size >= fewest_hops
    expect found.opening() == bed
  }
}

// The column behind the lip is one grain from giving way, and the pool below it is flat.
test "a take holds less than was wanted, sooner than move the lip" {
  var rng = random.new(3)
  bed = worn_bed(edit rng)
  expect bed.columns[23..28].map(column => column.size) == [22, 21, 4, 4, 4]
  found = find_take(bed, 25, edit rng)
  expect 0 < found.evidence() < 23 and falls.water_over(found.closing()) == found.water
}

test "a take is still found when none can hold as much as was wanted" {
  var rng = random.new(4)
  found = find_take(worn_bed(edit rng), 100_000, edit rng)
  expect 25 < found.evidence() < 1000
}

// The page tells the player that 2 bits are odds of 4 to 1, so that has to be how often they hold.
test "the evidence points the right way as often as its odds say" {
  set_time_limit(120s)
  var rng = random.new(5)
  bed = worn_bed(edit rng)
  for (bits, share) in [(1, 2.0 / 3.0), (2, 0.8), (4, 16.0 / 17.0)] {
    var right = 0
    for _ in 0..400 {
      if find_take(bed, bits, edit rng).evidence() > 0 { right += 1 }
    }

    expect (F64(right) / 400.0).is_near(share, 0.05)
  }
}

test "nudges are evenly spaced, with as long after the last as before the first" {
  expect [0, 1, 2, 3].map(nudge => time_of(nudge, 4)) == [0.125, 0.375, 0.625, 0.875]
}

// Guessing would be off by 0.02 or so. Where there's evidence, real hops also come a little early,
// since grains that have fallen then lie still, and that's worth about 0.03.
test "the timing of its hops doesn't tell which way a take runs" {
  set_time_limit(120s)
  wanted = each(0, 2, 8, 25)
  var rng = random.new(6), takes = List<Take>()
  for _ in 0..30 {
    bed = worn_bed(edit rng)
    for _ in 0..20 { takes.push(find_take(bed, wanted, edit rng)) }
  }

  leeway = if wanted == 0 { 0.06 } else { 0.09 }
  expect share_above_zero(takes.map(lateness)).is_near(0.5, leeway)
  expect share_above_zero(takes.map(hesitation)).is_near(0.5, leeway)
}
