// The screen on which a clip is watched and called.
import icons { Icon }
import widgets/shortcuts
import ./clip { Direction }
import ./film { Film }
import ./game { Game }
import ./navigation
import ./presses { GuardedButton }
import ./projector
import ./records { Stop }
import ./review { Review }
import ./scorecard { Scorecard, next_clip_number }
import ./screen { Screen }
import ./session
import ./trail { Trail }
import ./verdict { Verdict }

pub view Play(current: Game) {
  <main class="layout">
    if current.revealed() is some(called) {
      <Review called={called}/>
    } else {
      <Watch footage={current.footage()}/>
    }
    <div class="panel">
      if session.is_practice { <Practice/> }
      <section class="card turn" aria-live="polite">
        if session.stop is some(why) {
          <Stopped why={why}/>
        } else if current.answer is some(answer) {
          <Verdict answer={answer}/>
          <MoveOnButton is_last={current.is_over()}/>
        } else {
          <Question number={next_clip_number(current.answers())}/>
        }
      </section>
      <section class="card tally" aria-label="The game so far">
        <Scores card={current.card}/>
        <Trail answers={current.answers()}/>
      </section>
    </div>
  </main>
}

// Nothing here may hint at the clip's direction, or at how much evidence it holds.
view Watch(footage: Film) {
  <figure class="stage">
    <Screen shown={footage}/>
    <div class="transport">
      <button
        class="ghost"
        disabled={projector.is_leading_in}
        on.click={projector.play_from_start()}
      >
        <Icon name={icons.rotate_ccw}/>"Watch again"
      </button>
      <progress
        aria-label="How far the clip has played"
        max={film.last_frame}
        value={projector.frame}
      ></progress>
    </div>
  </figure>
}

view Question(number: Int) {
  <p class="eyebrow">"Clip {number} of {game.length}"</p>
  <h2>"Which way is time running?"</h2>
  if session.would_give_up {
    <p class="giving-up">
      <Icon name={icons.triangle_alert}/>
      <span>
        "Calling this clip gives up your unfinished game for good. "
        <GuardedButton class="link" on.press={navigation.leave_game()}>"Go back"</GuardedButton>
      </span>
    </p>
  }
  <div class="calls">
    <CallButton direction={:backward} keys="left"><Icon name={icons.rewind}/></CallButton>
    <CallButton direction={:forward} keys="right"><Icon name={icons.fast_forward}/></CallButton>
  </div>
  <p class="muted hint">
    "Grains would rather fall than climb, and they drift with the current (›)."
  </p>
}

// Keep the Game out of this button's label. If markup that's passed to a view names one, Stet
// builds its random numbers in a slower form, and finding a clip takes half as long again.
view MoveOnButton(is_last: Bool) {
  <GuardedButton class="primary large" autofocus on.press={session.move_on()}>
    if is_last { "See your results" } else { "Next clip" }
  </GuardedButton>
}

view Stopped(why: Stop) {
  match why {
    :gone_on => {
      <h2>"This game has gone on elsewhere."</h2>
      <p>"It was continued in another tab, and a clip can be called only once."</p>
    }
    :given_up => {
      <h2>"This game was given up."</h2>
      <p>"A new game was begun in another tab, and only one is kept."</p>
    }
    :call_lost => {
      <h2>"This game can't go on here."</h2>
      <p>"A call was made in another tab, and the browser couldn't save it."</p>
    }
  }
  <GuardedButton class="primary large" on.press={navigation.leave_game()}>
    "Go to the first screen"
  </GuardedButton>
}

view CallButton(direction: Direction, keys: shortcuts.Keys, children: view()) {
  <GuardedButton
    class="way-{direction.name}"
    aria-label={direction.label}
    disabled={not session.can_call}
    is_call
    on.press={session.call(direction)}
  >
    children()
    {direction.label}
    <shortcuts.KeyCaps keys={keys}/>
  </GuardedButton>
}

pub view Practice() {
  <p class="muted practice">
    <span class="badge">"Practice"</span>
    " You've seen answers on this ledge, so this game isn't recorded."
  </p>
}

pub view Scores(card: Scorecard) {
  <dl class="facts scores">
    <div><dt>"You"</dt><dd>{card.player_score()}<small>" of {card.answers.size}"</small></dd></div>
    <div>
      <dt>"Ideal observer"</dt>
      <dd>{card.ideal_score()}<small>" of {card.answers.size}"</small></dd>
    </div>
  </dl>
}
