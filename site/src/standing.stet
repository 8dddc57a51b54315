// The player's level, with their best below it.
import ./level { level_of }
import ./session
import ./wording { rough }

pub view Standing() {
  live current = level_of(session.records.listed)

  <section class="card standing" aria-label="Your level">
    <div>
      <h3>"Your level"</h3>
      if @current is some(found) {
        <p class="figure player">"{rough(found.estimate.likeliest.threshold())} bits"</p>
        <p class="spread">
          "Probably {wording.range(found.estimate)}, from {found.games.with_noun("game", "games")}."
        </p>
      } else {
        <p class="spread">"None yet. It comes from games that find your threshold."</p>
      }
    </div>
    if session.records.best is some(bits) {
      <p class="muted best">
        "Your best, after {session.records.games.with_noun("game", "games")}, is {rough(bits)} bits."
      </p>
    }
  </section>
}
