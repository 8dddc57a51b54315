// A chart of how often the player and the ideal observer are right, as the evidence grows.
import ./threshold { Estimate, ideal_accuracy, ideal_threshold }
import ./wording

const left = 36.0
const right = 396.0

// The chart runs from half a bit to 256 bits, which is nine doublings.
const doublings = 9
const samples = List.filled_by(6 * doublings + 1, i => (F64(i) / 6.0 - 1.0).exp2())

fn x_of(bits: F64) -> F64 {
  (left + (right - left) * (bits.log2() + 1.0) / F64(doublings)).round_to(1)
}

fn y_of(accuracy: F64) -> F64 { (10.0 + 400.0 * (1.0 - accuracy)).round_to(1) }

fn corners(accuracy: fn(F64) -> F64) -> List<Text> {
  samples.map(bits => "{x_of(bits)},{y_of(accuracy(bits))}")
}

fn band(estimate: Estimate) -> Text {
  above = corners(bits => estimate.keenest.accuracy(bits))
  below = corners(bits => estimate.dullest.accuracy(bits))
  (above + below.reversed()).join(" ")
}

pub view Curves(estimate: Estimate?) {
  <figure class="chart curves">
    <figcaption>"How often a call is right, by the bits of evidence in the clip"</figcaption>
    <svg viewBox="0 0 408 232" role="img" aria-label="A chart of you and the ideal observer">
      for percent in [50, 75, 100] {
        y = y_of(F64(percent) / 100.0)
        <line class="rule" x1={left} x2={right} y1={y} y2={y}/>
        <text class="level" x={left - 6.0} y={y}>"{percent}%"</text>
      }
      for bits in [1, 2, 4, 8, 16, 32, 64, 128, 256] {
        <text class="tick" x={x_of(F64(bits))} y="226">{bits}</text>
      }
      <g class="ideal">
        <polyline points={corners(ideal_accuracy).join(" ")}/>
        <Crossing bits={ideal_threshold} label_side={-1.0}/>
      </g>
      if estimate is some(found) {
        <g class="player">
          <polygon points={band(found)}/>
          <polyline points={corners(bits => found.likeliest.accuracy(bits)).join(" ")}/>
          <Crossing bits={found.bits()} label_side={1.0}/>
        </g>
      }
    </svg>
    <ul class="legend">
      <li class="ideal">"Ideal observer"</li>
      if estimate is not none { <li class="player">"You, and your likely range"</li> }
    </ul>
  </figure>
}

// Marks where a curve reaches three in four. The label goes above and to the left, or with a
// positive side below and to the right, so that two marks can be close.
view Crossing(bits: F64, label_side: F64) {
  live x = x_of(bits)
  live y = y_of(threshold.criterion)

  <line x1={@x} x2={@x} y1={@y} y2={y_of(0.5)}/>
  <circle cx={@x} cy={@y} r="3.5"/>
  <text x={@x + 14.0 * label_side} y={@y + 11.0 * label_side}>{wording.rough(bits)}</text>
}
