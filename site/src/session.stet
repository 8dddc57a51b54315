// The game that's in play: whether its clip can be called, calling it, and going on.
import ./clip { Direction }
import ./navigation { Finished, Playing }
import ./projector
import ./records { Stop }
import ./saving
import ./stored

// Until the first call, another tab can still make this game practice.
pub live is_practice = navigation.playing is some(current)
  and (current.sitting?.is_practice else saving.records.ledges.has(current.game.ledge))

// Whether a call in this game would give up another.
pub live would_give_up = navigation.playing?.sitting is none and saving.unfinished is not none

// Why this tab's game can't go on here, if it can't.
pub live stop: Stop? = match navigation.playing {
  some(Playing { game, sitting: some(seen) }) if not game.is_over() => saving.stop_for(seen)
  else => none
}

pub live can_call = navigation.playing is some(current)
  and current.game.answer is none
  and @stop is none
  and not projector.is_leading_in

// The verdict is shown only once the records have taken the call, and no game is given up before
// the warning has been shown.
pub fn call(direction: Direction) {
  was_warned = @would_give_up
  stored.catch_up()
  if not @can_call or (@would_give_up and not was_warned) { return }

  var current = copy navigation.playing else return
  current.game.call(direction)
  answer = current.game.answer else panic("a call gives an answer")
  current.sitting = match current.sitting {
    none => saving.begin(current.game.ledge, answer)
    some(seen) => saving.go_on(seen, answer) else return
  }

  navigation.show_verdict(current)
}

// Goes on from a clip that's been called, to the next one or to the results.
pub fn move_on() {
  var current = copy navigation.playing else return
  if @stop is not none or current.game.answer is none { return }
  if current.game.is_over() {
    navigation.show_results(Finished { game: current.game, is_practice: @is_practice })
  } else {
    current.game.advance()
    navigation.show_new_clip(current)
  }
}
