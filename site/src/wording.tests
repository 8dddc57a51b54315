test "odds double with each bit, and huge ones are rounded down to a power of ten" {
  expect [1, 4, 19].map(odds) == ["2 to 1", "16 to 1", "524,288 to 1"]
  expect [20, 23, 24, 120].map(odds)
    == ["over 10⁶ to 1", "over 10⁶ to 1", "over 10⁷ to 1", "over 10³⁶ to 1"]
}

test "each outcome is explained by the clip's true direction" {
  said_forward = Answer { evidence: -3, truth: :backward, call: :forward }
  expect explanation(said_forward) == "It ran backward, and you said forward."
  expect explanation(Answer { ..said_forward, call: :backward }) == "It ran backward, as you said."
  expect explanation(Answer { ..said_forward, evidence: 3 }).ends_with("the ideal observer too.")
  expect explanation(Answer { ..said_forward, evidence: 0 }).ends_with("doesn't count.")
  expect explanation(Answer { ..said_forward, truth: :forward }).ends_with("the other way.")
}

test "the account of a clip adds its fall to its drift" {
  expect account(5, -1)
    == "On balance, the grains fell 5 steps and drifted 1 hop against the current, which makes 4 bits for forward."
  expect account(-1, 0) == "On balance, the grains climbed 1 step, which makes 1 bit for backward."
  expect account(-2, 2)
    .ends_with("2 steps and drifted 2 hops with the current, which makes no evidence.")
  expect account(0, 0).starts_with("On balance, the grains climbed as far as they fell,")
}

test "an estimate has a decimal only while it's under ten" {
  expect [1.585, 9.94, 9.96, 26.5001].map(rough) == ["1.6", "9.9", "10", "27"]
}
