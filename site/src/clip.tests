import ./helpers/samples { tumble }

test "played backward, a take's evidence points backward" {
  expect Clip { filmed: tumble(), direction: :forward }.evidence() == 4
  expect Clip { filmed: tumble(), direction: :backward }.evidence() == -4
  expect Clip { filmed: tumble(), direction: :backward }.shown().opening() == tumble().closing()
}

test "an ideal observer follows the evidence, and has no call where there's none" {
  expect favored(1) == :forward
  expect favored(-1) == :backward
  expect favored(0) is none
}
