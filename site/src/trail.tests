fn answer_with(evidence: Int) -> Answer { Answer { evidence, truth: :forward, call: :forward } }

test "the line joins the clips that counted, whichever way they pointed" {
  // With one blank clip there are 21 places, 14.4 apart.
  expect path_through([16, -4, 0, 1].map(answer_with)) == "34,60 48.4,85 77.2,110"
  expect path_through(List<Answer>()) == ""
}
