// A game's warm-up: its first few calls, if the player was still finding their feet.
import ./scorecard { Answer, Scorecard }

// A player has found their feet once this many calls running follow the evidence.
const run = 3

// So the run has to begin by clip 6.
const longest = 5

// How many of a game's calls were its warm-up. Blanks aren't on a card, so they neither count nor
// break a run.
pub fn length(card: Scorecard) -> Size {
  claim result <= 5 and result <= card.answers.size
  claim every at in 0..result { not begins_three_good_calls(card.answers, at) }
  claim if any at in 0..=5 { begins_three_good_calls(card.answers, at) } {
    begins_three_good_calls(card.answers, result)
  } else {
    result == 0
  }

  for at in 0..=min(longest, card.answers.size - run) {
    if card.answers[at..at + run].all(answer => answer.follows_evidence()) { return at }
  }

  0
}

spec fn begins_three_good_calls(answers: [Answer], at: Int) -> Bool {
  0 <= at <= answers.size - 3
    and answers[at].follows_evidence()
    and answers[at + 1].follows_evidence()
    and answers[at + 2].follows_evidence()
}
