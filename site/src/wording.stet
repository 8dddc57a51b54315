// How the page puts its figures into words.
import ./clip { favored }
import ./scorecard { Answer, Outcome }
import ./threshold { Estimate }

pub fn bits(count: Int) -> Text { count.with_noun("bit", "bits") }

// An estimate, with no more digits than it deserves.
pub fn rough(figure: F64) -> Text {
  figure.to_fixed(if figure < 9.95 { 1 } else { 0 })
}

pub fn range(estimate: Estimate) -> Text {
  "between {rough(estimate.keenest.threshold())} and {rough(estimate.dullest.threshold())}"
}

pub fn signed(number: Int) -> Text {
  if number > 0 { "+{number}" } else if number < 0 { "−{-number}" } else { "0" }
}

pub table strength(bits: Int) -> Str {
  0       => "No evidence"
  1..=2   => "A whisper"
  3..=6   => "Faint"
  7..=15  => "Subtle"
  16..=49 => "Clear"
  else    => "Obvious"
}

// Each bit doubles the odds.
pub fn odds(bits: Int) -> Text {
  if bits < 20 { return "{2.pow(bits).with_commas()} to 1" }
  power = (F64(bits) * 2.0.log10()).floor().to_int_clamped()
  "over 10{superscript(power)} to 1"
}

fn superscript(number: Int) -> Text {
  digits = ["⁰", "¹", "²", "³", "⁴", "⁵", "⁶", "⁷", "⁸", "⁹"]
  "{number}".bytes.map(digit => digits[digit - '0']).join("")
}

pub table headline(outcome: Outcome) -> Str {
  :right  => "Right."
  :wrong  => "Not this time."
  :lucky  => "Right, against the odds."
  :fooled => "A fluke."
  :blank  => "Its hops cancel out."
}

pub fn explanation(answer: Answer) -> Text {
  ran = "It ran {answer.truth.name}"
  match answer.outcome() {
    :right => "{ran}, as you said."
    :wrong => "{ran}, and you said {answer.call.name}."
    :lucky => "{ran}, though the evidence pointed the other way."
    :fooled => "{ran}, but you read the evidence well. It fooled the ideal observer too."
    :blank => "{ran}. The ideal observer can't say, so this one doesn't count."
  }
}

// Where a clip's evidence came from.
pub fn account(fall: Int, drift: Int) -> Text {
  total = fall + drift
  sum = match favored(total) {
    some(way) => "{bits(total.abs())} for {way.name}"
    none => "no evidence"
  }

  "On balance, the grains {falling(fall)}{drifting(drift)}, which makes {sum}."
}

fn falling(fall: Int) -> Text {
  if fall == 0 { return "climbed as far as they fell" }
  steps = fall.abs().with_noun("step", "steps")
  if fall > 0 { "fell {steps}" } else { "climbed {steps}" }
}

fn drifting(drift: Int) -> Text {
  if drift == 0 { return "" }
  hops = drift.abs().with_noun("hop", "hops")
  " and drifted {hops} {if drift > 0 { "with" } else { "against" }} the current"
}
