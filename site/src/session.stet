// The game that's being played, and all that the player can do to it.
import router
import ./clip { Direction }
import ./game { Game }
import ./projector
import ./records { Listed, Sitting, Stop }
import ./saving
import ./scorecard { Answer }
import ./stored

// This is none on the first screen.
pub var current: Game? = none
pub var shows_results = false

// The record is shown over the first screen or the results, which are as they were on coming back.
pub var shows_record = false

// A listed game whose results are shown over the record.
pub data Reopened { listed: Listed, game: Game }
pub var reopened: Reopened? = none

// The current game, as this tab last saved it. This is none until its first call.
var sitting: Sitting? = none

// Until the first call, another tab can still make this game practice.
pub live is_practice =
  @current is some(game) and (@sitting?.is_practice else saving.records.ledges.has(game.ledge))

// Whether a call in this game would give up another.
pub live would_give_up = @sitting is none and saving.unfinished is not none

// Why this tab's game can't go on here, if it can't.
pub live stop: Stop? = match (@current, @sitting) {
  (some(game), some(seen)) if not game.is_over() => saving.stop_for(seen)
  else => none
}

pub live can_call =
  @current is some(game) and game.answer is none and @stop is none and not projector.is_leading_in

// A link can name the ledge for the first game, so that two people can play the same one.
pub fn start() {
  resume.stop()
  is_first = @current is none and @reopened is none
  linked = if is_first { router.query("ledge")?.to_int() } else { none }
  play(Game(linked else Random.below(1_000_000)), none)
}

// Goes on with the unfinished game, from the first clip that hasn't been called.
pub action resume() {
  skip if running

  stored.catch_up()
  kept = saving.unfinished else return
  var game = await replayed(kept.ledge, kept.answers)
  game.advance()
  play(game, kept)
}

fn play(game: Game, so_far: Sitting?) {
  (@current, @sitting) = (game, so_far)
  (@shows_results, @shows_record, @reopened) = (false, false, none)
  projector.introduce()
  scroll_to_top()
}

// The verdict is shown only once the records have taken the call, and no game is given up before
// the warning has been shown.
pub fn call(direction: Direction) {
  was_warned = @would_give_up
  stored.catch_up()
  if not @can_call or (@would_give_up and not was_warned) { return }

  var called = @current else return
  called.call(direction)
  answer = called.answer else panic("a call gives an answer")
  @sitting = match @sitting {
    none => saving.begin(called.ledge, answer)
    some(seen) => saving.go_on(seen, answer) else return
  }

  @current = called
  projector.play_from_start()

  // An upright phone has the picture above the calls, and may have been scrolled to reach them.
  if Window.matches_media("(orientation: portrait)") { scroll_to_top() }
}

// Goes back to the first screen.
pub fn leave() {
  (@current, @sitting) = (none, none)
  scroll_to_top()
}

// Goes on from a clip that's been called, to the next one or to the results.
pub fn move_on() {
  if @stop is not none { return }
  if edit @current is some(game) and game.answer is not none {
    if game.is_over() {
      @shows_results = true
    } else {
      game.advance()
      projector.introduce()
    }

    scroll_to_top()
  }
}

pub fn open_record() {
  resume.stop()
  (@shows_record, @reopened) = (true, none)
  scroll_to_top()
}

pub action reopen(listed: Listed) {
  restart if running

  @reopened = Reopened { listed, game: await replayed(listed.ledge, listed.answers) }
  scroll_to_top()
}

// The game that these answers were given in, as it was at the last one's verdict. Finding its clips
// again can take seconds, so the page is left free between them.
fn replayed(ledge: Int, answers: [Answer]) -> Game {
  var game = Game(ledge)
  for answer in answers {
    await sleep(1ms)
    game.advance()
    game.call(answer.call)
  }

  game
}

pub fn close_record() {
  reopen.stop()
  @shows_record = false
  scroll_to_top()
}

// On a phone, the button that was pressed may be far below where the clip will play.
fn scroll_to_top() { Window.scroll("html", 0, 0) }
