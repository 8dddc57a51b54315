// The last screen: how little evidence the player needs, beside the ideal observer.
import icons { Icon }
import locale
import ./curves { Curves }
import ./game { Game }
import ./history { History }
import ./navigation
import ./play { Practice, Scores }
import ./presses { GuardedButton }
import ./records { Listed }
import ./share { ShareButton }
import ./standing { Standing }
import ./threshold { Estimate }
import ./trail { Trail }
import ./warm_up
import ./wording { rough }

// How the player came to these results. A game that's opened from the record is never practice.
pub type Origin = just_played(is_practice: Bool) | listed(row: Listed)

pub view Results(finished: Game, origin: Origin) {
  live is_practice = origin is :just_played(true)
  live estimate = threshold.estimate(finished.card)

  <main class="results">
    <section class="panel finding">
      if origin is :listed(row) { <Reopened row={row}/> }
      if @is_practice { <Practice/> }
      if @estimate is some(found) {
        <Finding estimate={found} warm_up_calls={warm_up.length(finished.card)}/>
      } else {
        <NoFinding/>
      }
      <Scores card={finished.card}/>
      <div class="row">
        <GuardedButton class="primary large" on.press={navigation.start()}>
          "Play again"
        </GuardedButton>
        <ShareButton finished={finished} is_practice={@is_practice}/>
      </div>
    </section>
    <Standing/>
    <section class="card"><Curves estimate={@estimate}/></section>
    <section class="card"><Trail answers={finished.answers()}/></section>
    <section class="card listing"><History rounds={finished.rounds}/></section>
  </main>
}

view Reopened(row: Listed) {
  <header class="row">
    <p class="eyebrow">"Game {row.number} · {locale.date(row.day)}"</p>
    <GuardedButton class="end" on.press={navigation.open_record()}>
      <Icon name={icons.arrow_left}/>"Back"
    </GuardedButton>
  </header>
}

view Finding(estimate: Estimate, warm_up_calls: Int) {
  live bits = estimate.bits()

  <h2 tabindex="-1" autofocus>
    "You sense time's direction at about "<strong class="player">"{rough(@bits)} bits"</strong>"."
  </h2>
  <p>
    "With that much evidence, you're right three times in four. It's as much as one grain gives by "
    "falling {rough(@bits / 2.0)} times its own height. The ideal observer, who knows the chance "
    "of every hop, needs {rough(threshold.ideal_threshold)} bits."
  </p>
  <p class="muted range">
    "One game gives only a rough figure. Yours is probably {wording.range(estimate)} bits."
  </p>
  if warm_up_calls > 0 {
    <p class="muted warm-up">
      "It leaves out a warm-up of {warm_up_calls.with_noun("call", "calls")} at the start."
    </p>
  }
}

view NoFinding() {
  <h2 tabindex="-1" autofocus>"Time's direction got away from you."</h2>
  <p>
    "You missed too many of the clearer clips to say how much evidence you need. Next time, watch "
    "for the longest hop in each clip. If it's a fall, the clip is very likely running forward."
  </p>
}
