const right = Move { from: 0, to: 1 }

test "a hop carries the top grain to the top of the next column" {
  bed = Bed { columns: [[1, 2, 3], [4], []] }
  expect bed.after(right) == Bed { columns: [[1, 2], [4, 3], []] }
}

test "a fall is counted in half grains, and odd columns sit a step higher" {
  bed = Bed { columns: [[1, 2, 3], [4], []] }
  expect bed.takeoff(right) == Spot { column: 0, height: 4 }
  expect bed.landing(right) == Spot { column: 1, height: 3 }
  expect bed.fall(right) == 1
  expect bed.fall(Move { from: 1, to: 2 }) == 1
  expect bed.fall(Move { from: 1, to: 0 }) == -5
}

test "nothing hops from an empty column, or off the end of the bed" {
  bed = Bed { columns: [[], [7]] }
  expect not bed.allows(right)
  expect not bed.allows(Move { from: 1, to: 2 })
  expect bed.allows(right.reversed())
}
