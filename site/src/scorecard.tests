const right = Answer { evidence: -8, truth: :backward, call: :backward }
const wrong = Answer { evidence: 8, truth: :forward, call: :backward }
const fooled = Answer { evidence: 2, truth: :backward, call: :forward }
const lucky = Answer { evidence: 2, truth: :backward, call: :backward }
const blank = Answer { evidence: 0, truth: :forward, call: :backward }

test "each kind of answer has its outcome" {
  outcomes = [right, wrong, fooled, lucky, blank].map(answer => answer.outcome())
  expect outcomes == [:right, :wrong, :fooled, :lucky, :blank]
}

test "the player and the ideal observer are scored on the same clips" {
  card = card_of([right, wrong, wrong, fooled, lucky, blank])
  expect (card.player_score(), card.ideal_score(), card.answers.size) == (2, 3, 5)
}

test "reading the evidence makes the next clip fainter, and misreading it makes it stronger" {
  expect card_of([]).wanted() == 200
  expect card_of([Answer { ..right, evidence: -100 }]).wanted() == 50
  expect card_of([wrong, Answer { ..right, evidence: -100 }]).wanted() == 75
  expect card_of([right]).wanted() == 6
  expect card_of([wrong]).wanted() == 17
  expect card_of([fooled]).wanted() == 1
  expect card_of([lucky]).wanted() == 5
}

test "a miss on a clip with no evidence doesn't make the next one easier" {
  expect card_of([right, blank]).wanted() == 6
}

test "a blank has the same number as the clip after it" {
  answers = [right, blank, wrong]
  expect [0, 1, 2, 3].map(calls => next_clip_number(answers[..calls])) == [1, 2, 2, 3]
}
