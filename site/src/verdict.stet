// What the player is told about a clip once they've called it.
import ./clip { favored }
import ./scorecard { Answer }
import ./wording

pub view Verdict(answer: Answer) {
  <div class="verdict outcome-{answer.outcome().name}">
    <h2>{wording.headline(answer.outcome())}</h2>
    <p>{wording.explanation(answer)}</p>
    <dl class="facts">
      <div>
        <dt>"Evidence"</dt>
        <dd>{wording.bits(answer.bits())}</dd>
        <dd class="muted">{wording.strength(answer.bits())}</dd>
      </div>
      <div>
        <dt>"Ideal observer"</dt>
        if favored(answer.evidence) is some(call) {
          <dd class="way-{call.name}">{call.label}</dd>
          <dd class="muted">"Odds: {wording.odds(answer.bits())}"</dd>
        } else {
          <dd>"Can't say"</dd>
        }
      </div>
    </dl>
  </div>
}
