// Estimates how much evidence the player needs to be right three times in four.
//
// The player is taken to see a clip's evidence through some amount of blur. Each amount is weighed
// by how well it explains when they followed the evidence and when they didn't. That leaves the
// clips' true directions out of it, so flukes have no say.
import math
import ./scorecard { Answer, Scorecard }
import ./warm_up

pub const criterion = 0.75

// Anyone presses the wrong button now and then, and one slip shouldn't ruin the estimate.
const slips = 0.02

// The amounts of blur that are weighed run from 1/8 to 1024 bits, with eight to each doubling.
const blurs = List.filled_by(105, i => (F64(i) / 8.0 - 3.0).exp2())

// How often an ideal observer is right about a clip with this much evidence.
pub fn ideal_accuracy(bits: F64) -> F64 { 1.0 / (1.0 + (-bits).exp2()) }

// Odds of 3 to 1 are right three times in four.
pub const ideal_threshold = 3.0.log2()

pub data Observer { blur: F64 }

fn Observer.chance_of_following(self, bits: F64) -> F64 {
  slips + (1.0 - 2.0 * slips) * ideal_accuracy(bits / @blur)
}

// A call is right if it follows evidence that's sound, or goes against evidence that's a fluke.
pub fn Observer.accuracy(self, bits: F64) -> F64 {
  (follows, is_sound) = (@chance_of_following(bits), ideal_accuracy(bits))
  follows * is_sound + (1.0 - follows) * (1.0 - is_sound)
}

// Accuracy only rises with the evidence, so the threshold can be found by halving.
pub fn Observer.threshold(self) -> F64 {
  var low = 0.0, high = 4096.0
  for _ in 0..30 {
    middle = (low + high) / 2.0
    if @accuracy(middle) < criterion { low = middle } else { high = middle }
  }

  high
}

// There are eight chances in ten that the player lies between `keenest` and `dullest`.
pub data Estimate { keenest: Observer, likeliest: Observer, dullest: Observer }

// The figure that the player is given, in bits.
pub fn Estimate.bits(self) -> F64 { @likeliest.threshold() }

pub fn estimate(card: Scorecard) -> Estimate? {
  claim before pooled(cards) { cards.size == 1 and identical(cards[0], card) }
  claim last pooled returned found and identical(result, found)

  pooled([card])
}

// One estimate from several games, each without its own warm-up.
pub fn pooled(cards: [Scorecard]) -> Estimate? {
  claim before fit(calls) {
    calls == cards.flat_map(card => card.answers[warm_up.length(card)..])
  }

  claim last fit returned found and identical(result, found)

  fit(cards.flat_map(card => card.answers[warm_up.length(card)..]))
}

// This is none if too many of the clearer clips were missed to place the threshold among them.
fn fit(calls: [Answer]) -> Estimate? {
  weights = blurs.map(blur => likelihood(calls, Observer { blur }))
  likeliest = quantile(weights, 0.5)
  strongest = try calls.map(answer => answer.bits()).max()
  followed = calls.count(answer => answer.follows_evidence())
  if likeliest.threshold() > F64(strongest) or 2 * followed <= calls.size { return none }

  Estimate { keenest: quantile(weights, 0.1), likeliest, dullest: quantile(weights, 0.9) }
}

fn likelihood(calls: [Answer], observer: Observer) -> F64 {
  var product = 1.0
  for answer in calls {
    follows = observer.chance_of_following(F64(answer.bits()))
    product *= if answer.follows_evidence() { follows } else { 1.0 - follows }
  }

  product
}

fn quantile(weights: [F64], share: F64) -> Observer {
  var remaining = share * math.sum(weights), at = 0
  while at < weights.size - 1 and remaining > weights[at] {
    remaining -= weights[at]
    at += 1
  }

  Observer { blur: blurs[at] }
}
