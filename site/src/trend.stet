// A chart of each listed game's threshold and its range, oldest first.
import ./level { Level }
import ./records { Listed }
import ./threshold { Estimate, ideal_threshold }
import ./wording { rough }

const left = 36.0
const right = 378.0
const top = 10.0
const bottom = 210.0
const most_ticks = 8

data Mark { key number: Int, estimate: Estimate }

// The chart runs up from 1 bit, by as many doublings as the ranges need.
fn doublings_for(estimates: [Estimate]) -> Int {
  var doublings = 4
  while estimates.any(it => it.dullest.threshold() > F64(doublings).exp2()) { doublings += 1 }

  doublings
}

fn y_of(bits: F64, doublings: Int) -> F64 {
  (bottom - (bottom - top) * bits.log2() / F64(doublings)).round_to(1)
}

fn x_of(place: Int, places: Int) -> F64 {
  (left + (right - left) * (F64(place) + 0.5) / F64(places)).round_to(1)
}

pub view Trend(listed: List<Listed>, level: Level?) {
  live marks =
    listed.filter_map(game => Mark { number: game.number, estimate: try game.estimate() })
  live pooled = level?.estimate
  live doublings = doublings_for(@marks.map(mark => mark.estimate) + [@pooled].filter_map(it => it))

  <figure class="chart trend">
    <figcaption>"Each game's threshold, in bits. Lower is keener."</figcaption>
    <svg viewBox="0 0 408 232" role="img" aria-label="A chart of your thresholds, game by game">
      for doubling in 0..=@doublings {
        y = y_of(F64(doubling).exp2(), @doublings)
        <line class="rule" x1={left} x2={right} y1={y} y2={y}/>
        <text class="level" x={left - 6.0} y={y}>{2.pow(doubling)}</text>
      }
      <g class="ideal"><Line bits={ideal_threshold} doublings={@doublings} clearance={0.0}/></g>
      if @pooled is some(found) {
        band_top = y_of(found.dullest.threshold(), @doublings)
        band_bottom = y_of(found.keenest.threshold(), @doublings)
        <g class="player">
          <rect x={left} y={band_top} width={right - left} height={band_bottom - band_top}/>
          <Line bits={found.bits()} doublings={@doublings} clearance={13.0}/>
        </g>
      }
      for place, mark in @marks {
        x = x_of(place, @marks.size)
        <Whisker mark={mark} x={x} doublings={@doublings} room={(right - left) / F64(@marks.size)}/>

        // The ticks are counted back from the latest game, so that it always has one.
        if (@marks.size - 1 - place) % @marks.size.ceil_div(most_ticks) == 0 {
          <text class="tick" x={x} y="226">{mark.number}</text>
        }
      }
    </svg>
    <ul class="legend">
      <li class="one-game">"A game, and its range"</li>
      if level is not none { <li class="player">"Your level"</li> }
      <li class="ideal">"Ideal observer"</li>
    </ul>
  </figure>
}

// The label is kept this far above the ideal observer's line, which a keen player's is close to.
view Line(bits: F64, doublings: Int, clearance: F64) {
  live y = y_of(bits, doublings)

  <line x1={left} x2={right} y1={@y} y2={@y}/>
  <text x={right + 5.0} y={min(@y, y_of(ideal_threshold, doublings) - clearance)}>
    {rough(bits)}
  </text>
}

// `room` is the width that each game has.
view Whisker(mark: Mark, x: F64, doublings: Int, room: F64) {
  live bits = mark.estimate.bits()
  live radius = (room / 2.5).clamp(1.6, 4.0).round_to(1)

  <g class="one-game">
    <title>"Game {mark.number}: {rough(@bits)} bits, {wording.range(mark.estimate)}"</title>
    <line
      x1={x}
      x2={x}
      y1={y_of(mark.estimate.keenest.threshold(), doublings)}
      y2={y_of(mark.estimate.dullest.threshold(), doublings)}
      stroke-width={@radius / 2.0}
    />
    <circle cx={x} cy={y_of(@bits, doublings)} r={@radius}/>
  </g>
}
