// A clip that's been called, with its evidence laid bare. It can be scrubbed, and reversed.
import icons { Icon }
import ./clip { Clip, favored }
import ./film { Film }
import ./ledger { Ledger }
import ./projector
import ./screen { Screen }
import ./wording

// The graph's own units. It's stretched to fit.
const graph_width = 1000.0
const graph_height = 100.0

pub view Review(called: Clip) {
  var direction = called.direction
  live clip = Clip { filmed: called.filmed, direction: @direction }
  live shown = Film(@clip)
  live ledger = Ledger(@clip)
  live total = @ledger.total_at(film.second_of(projector.frame))

  fn reverse() {
    @direction = @direction.opposite()
    projector.play_from_start()
  }

  <figure class="stage">
    <Screen shown={@shown} marks={@ledger.entries}/>
    <p class="running way-{@direction.name}">"Running {@direction.name}"</p>
    <div class="transport">
      <button
        class="ghost icon"
        aria-label={if projector.is_playing { "Pause" } else { "Play" }}
        on.click={projector.play_or_pause()}
      >
        <Icon name={if projector.is_playing { icons.pause } else { icons.play }}/>
      </button>
      <Scrubber ledger={@ledger}/>
      <p class="so-far way-{favored(@total)?.name else "neither"}">
        <strong>{wording.signed(@total)}</strong>" "<small>"bits so far"</small>
      </p>
      <button class="ghost" aria-label="Reverse it" on.click={reverse()}>
        <Icon name={icons.arrow_left_right}/><span class="wide-only">"Reverse it"</span>
      </button>
    </div>
    <figcaption class="muted">{wording.account(@ledger.fall, @ledger.drift)}</figcaption>
  </figure>
}

// A graph of the evidence so far, with a slider laid over it.
view Scrubber(ledger: Ledger) {
  live zero = graph_y(ledger, 0)
  live playhead = graph_x(film.second_of(projector.frame))

  <div class="scrubber">
    <svg viewBox="0 0 {graph_width} {graph_height}" preserveAspectRatio="none" aria-hidden="true">
      <polygon class="way-forward" points={outline(ledger, total => max(total, 0))}/>
      <polygon class="way-backward" points={outline(ledger, total => min(total, 0))}/>
      <line class="zero" x1="0" x2={graph_width} y1={@zero} y2={@zero}/>
      <rect class="unplayed" x={@playhead} width={graph_width - @playhead} height={graph_height}/>
      <line class="playhead" x1={@playhead} x2={@playhead} y1="0" y2={graph_height}/>
    </svg>
    <input
      type="range"
      aria-label="Frame"
      min="0"
      max={film.last_frame}
      value={projector.frame}
      on.input={projector.seek(value)}
    />
  </div>
}

fn graph_x(second: F64) -> F64 { second / film.seconds * graph_width }

// The scale always takes in two bits each way, so that a faint clip looks faint.
fn graph_y(ledger: Ledger, total: Int) -> F64 {
  (lowest, highest) = ledger.span()
  (bottom, top) = (min(lowest, -2), max(highest, 2))
  graph_height * (0.05 + 0.9 * F64(top - total) / F64(top - bottom))
}

// The corners of a staircase that follows one side of the total.
fn outline(ledger: Ledger, side: fn(Int) -> Int) -> Text {
  var corners: List<(F64, Int)> = [(0.0, 0)], level = 0
  for entry in ledger.entries {
    corners.push((entry.flight.middle, level))
    level = side(entry.total)
    corners.push((entry.flight.middle, level))
  }

  corners.extend([(film.seconds, level), (film.seconds, 0)])
  corners
    .map(((second, total)) => "{graph_x(second).round()},{graph_y(ledger, total).round()}")
    .join(" ")
}
