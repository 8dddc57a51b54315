test "the ideal observer's curve passes through its odds" {
  line = corners(ideal_accuracy)

  // That's 2 in 3 at 1 bit, 4 in 5 at 2 bits, and all but certain at 256.
  expect [line[6], line[12], line[54]] == ["76,143.3", "116,90", "396,10"]
}
