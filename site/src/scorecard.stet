// The score, and how hard the next clip should be. Every figure about the player comes from here.
import json { Json }
import ./clip { Direction, favored }

// The evidence in the first clip, which is also the most that's ever asked for.
pub const strongest = 200

// `evidence` is the clip's as it was shown, so it's positive if the clip looked forward.
pub data Answer { evidence: Int, truth: Direction, call: Direction }
pub Answer is Json

pub fn Answer.bits(self) -> Int { @evidence.abs() }

// A blank is a clip with no evidence, since its hops cancel out. It isn't scored.
pub fn Answer.is_blank(self) -> Bool { @evidence == 0 }

pub fn Answer.is_right(self) -> Bool { @call == @truth }

pub fn Answer.follows_evidence(self) -> Bool {
  claim result == if @call == :forward { @evidence > 0 } else { @evidence < 0 }

  favored(@evidence) == @call
}

pub fn Answer.is_ideal_right(self) -> Bool {
  claim result == if @truth == :forward { @evidence > 0 } else { @evidence < 0 }

  favored(@evidence) == @truth
}

pub table Outcome | label: Str {
  right           | "Right"
  wrong           | "Wrong"
  lucky           | "Lucky"
  fooled          | "Fluke"
  blank           | "Not counted"
}

// On a fluke, the evidence points the wrong way. To follow it is to be fooled, and to go against it
// is to be lucky.
pub fn Answer.outcome(self) -> Outcome {
  claim (result == :blank) == (@evidence == 0)

  if @is_blank() { return :blank }
  match (@is_right(), @follows_evidence()) {
    (true, true) => :right
    (true, false) => :lucky
    (false, true) => :fooled
    (false, false) => :wrong
  }
}

pub type Scorecard { pub readonly answers: List<Answer> }
  // A clip with no evidence is never on the card.
  claim every answer in @answers { answer.evidence != 0 }

pub fn Scorecard.new() -> Scorecard { Scorecard { answers: [] } }

// The card that a game's answers make.
pub fn card_of(answers: [Answer]) -> Scorecard {
  claim result.answers == answers.filter(answer => answer.evidence != 0)

  var card = Scorecard()
  for answer in answers { card.record(answer) }

  card
}

// The number of the clip that follows these answers. A blank isn't one of the twenty, so it has the
// same number as the clip after it.
pub fn next_clip_number(answers: [Answer]) -> Int { card_of(answers).answers.size + 1 }

pub fn Scorecard.record(edit self, answer: Answer) {
  claim if answer.evidence == 0 { identical(self, old self) }
  claim if answer.evidence != 0 { @answers == old @answers + [answer] }

  if not answer.is_blank() { @answers.push(answer) }
}

pub fn Scorecard.player_score(self) -> Int { @answers.count(answer => answer.is_right()) }

pub fn Scorecard.ideal_score(self) -> Int { @answers.count(answer => answer.is_ideal_right()) }

// The evidence to look for in the next clip. This goes by the evidence that the last clip really
// held, and not by what was wanted of it. It asks whether the player read that evidence, so a fluke
// neither helps nor hurts them.
pub fn Scorecard.wanted(self) -> Size {
  claim 1 <= result <= strongest
  claim if @answers.last() is some(last) and last.follows_evidence() {
    result < last.bits() or result == 1
  }

  claim if @answers.last() is some(last) and not last.follows_evidence() {
    result > last.bits() or result == strongest
  }

  last = @answers.last() else return strongest
  bits = min(last.bits(), 2 * strongest)
  next = if not last.follows_evidence() {
    2 * bits + 1
  } else if bits > 12 and @is_on_a_run() {
    bits / 2
  } else {
    bits * 3 / 4
  }

  next.clamp(1, strongest)
}

// Whether a clip with this much evidence may come next. It's fainter than one that the player read,
// and stronger than one that they misread, until it's as faint or as obvious as clips get.
pub spec fn Scorecard.is_next_step(self, bits: Int) -> Bool {
  is_obvious = bits >= 150
  match @answers.last() {
    none => is_obvious
    some(last) if last.follows_evidence() => bits < last.bits() or bits == 1
    some(last) => bits > last.bits() or is_obvious
  }
}

// Halving gets through the easy clips quickly. If it went on after a miss, the clips would settle
// where the player can only guess, and that says little about them.
fn Scorecard.is_on_a_run(self) -> Bool {
  @answers[max(@answers.size - 5, 0)..].all(answer => answer.follows_evidence())
}

// Someone who always follows the evidence is never behind the ideal observer, or ahead of it.
pub proof fn following_is_ideal(card: Scorecard) {
  require every answer in card.answers { answer.follows_evidence() }
  claim card.player_score() == card.ideal_score()
}
