// Copies a game's result, with a link to the same ledge.
import browser
import icons { Icon }
import widgets/toasts
import ./game { Game }
import ./threshold
import ./wording { rough }

pub view ShareButton(finished: Game) {
  action share() {
    skip if running

    if await Clipboard.write(message(finished, window.location.origin + window.location.pathname)) {
      toasts.show("Copied, with a link to the same ledge.", kind: :success)
    } else {
      toasts.show("This browser wouldn't copy it.", kind: :error)
    }
  }

  <button class="large" on.click={share()}><Icon name={icons.link}/>"Challenge a friend"</button>
}

fn message(finished: Game, page: Str) -> Text {
  result = match threshold.estimate(finished.card) {
    some(found) => "I sense time's direction at about {rough(found.likeliest.threshold())} bits."
    none => "Time's direction got away from me."
  }

  "Forward or Backward: {result} Can you do with less? {page}?ledge={finished.ledge}"
}
