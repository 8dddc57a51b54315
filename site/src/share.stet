// Copies a game's result, with a link to the same ledge.
import browser
import icons { Icon }
import widgets/toasts
import ./game { Game }
import ./threshold
import ./wording { rough }

pub view ShareButton(finished: Game, is_practice: Bool) {
  action share() {
    skip if running

    page = window.location.origin + window.location.pathname
    if await Clipboard.write(message(finished, is_practice, page)) {
      toasts.show("Copied, with a link to the same ledge.", kind: :success)
    } else {
      toasts.show("This browser wouldn't copy it.", kind: :error)
    }
  }

  <button class="large" on.click={share()}><Icon name={icons.link}/>"Challenge a friend"</button>
}

fn message(finished: Game, is_practice: Bool, page: Str) -> Text {
  result = match threshold.estimate(finished.card) {
    some(found) => "I sense time's direction at about {rough(found.bits())} bits."
    none => "Time's direction got away from me."
  }

  caveat = if is_practice { " That was practice, on a ledge that I'd played before." } else { "" }
  "Forward or Backward: {result}{caveat} Can you do with less? {page}?ledge={finished.ledge}"
}
