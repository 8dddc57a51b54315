// A chart of the game so far: how much evidence each clip held, and how it was called.
import ./game
import ./scorecard { Answer, Outcome }
import ./wording

const left = 34.0
const right = 322.0

// Each doubling of the evidence is the same height, and no evidence has a row of its own.
fn y_of(bits: Int) -> F64 {
  if bits == 0 { 128.0 } else { 110.0 - 12.5 * F64(bits).log2() }
}

// A blank isn't one of the game's clips, so each adds a place.
fn x_of(answers: [Answer], index: Int) -> F64 {
  places = game.length + answers.count(answer => answer.is_blank())
  (left + (right - left) * F64(index) / F64(places - 1)).round_to(1)
}

fn path_through(answers: [Answer]) -> Text {
  var corners = List<Text>()
  for i, answer in answers {
    if not answer.is_blank() {
      corners.push("{x_of(answers, i)},{y_of(answer.bits()).round_to(1)}")
    }
  }

  corners.join(" ")
}

pub view Trail(answers: List<Answer>) {
  <figure class="chart trail">
    <figcaption>"Evidence in each clip, in bits"</figcaption>
    <svg viewBox="0 0 330 136" role="img" aria-label="A chart of the evidence in each clip so far">
      for bits in [0, 1, 4, 16, 64, 256] {
        <line class="rule" x1={left - 6.0} x2={right + 6.0} y1={y_of(bits)} y2={y_of(bits)}/>
        <text class="level" x={left - 11.0} y={y_of(bits)}>{bits}</text>
      }
      <polyline points={path_through(answers)}/>
      for i, answer in answers key i {
        <circle
          class="dot outcome-{answer.outcome().name}"
          cx={x_of(answers, i)}
          cy={y_of(answer.bits()).round_to(1)}
          r="3.6"
        >
          <title>"{wording.bits(answer.bits())}: {answer.outcome().label}"</title>
        </circle>
      }
    </svg>
    <ul class="legend">
      for outcome in Outcome.all {
        if answers.any(answer => answer.outcome() == outcome) {
          <li class="outcome-{outcome.name}">{outcome.label}</li>
        }
      }
    </ul>
  </figure>
}
