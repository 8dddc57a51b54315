// The player's level, with their best below it and the way to their record beside it.
import icons { Icon }
import ./level { level_of }
import ./navigation
import ./presses { GuardedButton }
import ./saving
import ./wording { rough }

pub view Standing(has_button: Bool = true) {
  live current = level_of(saving.records.listed)
  live best = saving.records.best()

  <section class="card standing" aria-label="Your level">
    <div>
      <h3>"Your level"</h3>
      if @current is some(found) {
        <p class="figure player">"{rough(found.estimate.bits())} bits"</p>
      }
    </div>
    if has_button {
      <GuardedButton on.press={navigation.open_record()}>
        <Icon name={icons.chart_line}/>"Your record"
      </GuardedButton>
    }
    <p class="spread">
      if @current is some(found) {
        "Probably {wording.range(found.estimate)}, from {found.games.with_noun("game", "games")}."
      } else {
        "None yet. It comes from games that find your threshold."
      }
    </p>
    if @best is some(bits) {
      <p class="muted best">
        "Your best, after {saving.records.games.with_noun("game", "games")}, is {rough(bits)} bits."
      </p>
    }
  </section>
}
