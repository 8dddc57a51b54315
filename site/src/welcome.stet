// The first screen.
import ./game
import ./navigation
import ./presses { GuardedButton }
import ./saving
import ./scorecard { next_clip_number }
import ./standing { Standing }
import ./waterfall { Waterfall }

pub view Welcome() {
  <main class="layout">
    <Waterfall/>
    <section class="panel welcome">
      <h2>"Can you tell which way time is running?"</h2>
      <p>
        "Nobody mistakes a crumbling cliff for one that's putting itself back together. But move in "
        "close, and a few jostling grains can look just as natural in reverse."
      </p>
      <p>
        "You'll see short clips, each played forward or backward. Call them well and they get "
        "fainter, until you find how little change you need to sense time's direction."
      </p>
      if saving.unfinished is some(kept) {
        <div class="row">
          <GuardedButton
            class="primary large"
            aria-busy={navigation.resume.running}
            on.press={navigation.resume()}
          >
            "Continue at clip {next_clip_number(kept.answers)}"
          </GuardedButton>
          <GuardedButton class="large" on.press={navigation.start()}>"Start"</GuardedButton>
        </div>
        <p class="muted">"The first call of a new game gives up your unfinished one."</p>
      } else {
        <GuardedButton class="primary large" on.press={navigation.start()}>"Start"</GuardedButton>
        <p class="muted">"There are {game.length} clips, and it takes about three minutes."</p>
      }
      <Standing/>
    </section>
  </main>
}
