import ./scorecard { Answer, card_of }
import ./helpers/samples { noisy_card }

test "an ideal observer is right as often as the odds say" {
  expect [0.0, 1.0, 2.0].map(ideal_accuracy) == [0.5, 2.0 / 3.0, 0.8]
  expect ideal_accuracy(ideal_threshold).is_near(0.75, 0.000001)
}

test "nobody's threshold is below the ideal observer's, and more blur always raises it" {
  thresholds = blurs.map(blur => Observer { blur }.threshold())
  expect thresholds[0] > ideal_threshold
  expect thresholds == thresholds.sorted_by(it => it.ordered_bits())
}

// With strong evidence, such a player is right three times in four at 0.674 of their error.
test "the estimate finds a known threshold, and its range usually holds it" {
  error = each(15.0, 40.0)
  truth = 0.674 * error
  found = List.filled_by(4000, seed => estimate(noisy_card(error, seed))).filter_map(it => it)
  expect found.size >= 3900
  close = found.count(it => truth / 2.0 < it.likeliest.threshold() < truth * 2.0)
  held = found.count(it => it.keenest.threshold() <= truth <= it.dullest.threshold())
  expect close >= 3000
  expect held >= 2900
}

test "someone who always follows the evidence is placed near the ideal observer" {
  found = estimate(noisy_card(0.0, 1)) else panic("there's an estimate")
  expect 1.6 < found.likeliest.threshold() < 1.8
}

test "a fluke doesn't move the estimate" {
  card = noisy_card(4.0, 1)
  flukes = card_of(card.answers.map(answer => Answer { ..answer, truth: :backward }))
  expect estimate(flukes) == estimate(card)
}

test "there's no estimate from no calls, or from calls that are no better than guesses" {
  wrong = Answer { evidence: 40, truth: :forward, call: :backward }
  right = Answer { ..wrong, call: :forward }
  expect estimate(Scorecard()) is none
  expect estimate(card_of(List.filled(20, wrong))) is none
  expect estimate(card_of(List.filled(10, wrong) + List.filled(10, right))) is none
}

test "a game with no warm-up is estimated from all of its calls" {
  error = each(40.0, 400.0)
  cards = List.filled_by(200, seed => noisy_card(error, seed))
  plain = cards.filter(card => warm_up.length(card) == 0)
  expect plain.size >= 50
  for card in plain { expect estimate(card) == fit(card.answers) }
}
