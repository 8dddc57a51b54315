// The game that's being played, and all that the player can do to it.
import locale
import router
import storage
import ./clip { Direction }
import ./game { Game }
import ./projector
import ./records { Listed, Records }
import ./scorecard { Answer }

// This is none on the first screen.
pub var current: Game? = none
pub var shows_results = false

// The record is shown over the first screen or the results, which are as they were on coming back.
pub var shows_record = false

// A listed game whose results are shown over the record.
pub data Reopened { listed: Listed, game: Game }
pub var reopened: Reopened? = none

live saved = storage.slot("records", Records {})
pub live records = @saved.value

// Whether this game's ledge had already been played when its first clip was called.
var is_replay = false

// Until the first call, another tab can still make this game practice.
pub live is_practice = @current is some(game)
  and if game.rounds.is_empty() { @records.ledges.has(game.ledge) } else { @is_replay }

pub live can_call = @current is some(game) and game.answer is none and not projector.is_leading_in

// A link can name the ledge for the first game, so that two people can play the same one.
pub fn start() {
  linked = if @current is none { router.query("ledge")?.to_int() } else { none }
  @current = Game(linked else Random.below(1_000_000))
  (@shows_results, @shows_record, @reopened) = (false, false, none)
  projector.introduce()
  scroll_to_top()
}

pub fn call(direction: Direction) {
  if not @can_call { return }
  if edit @current is some(game) { game.call(direction) }
  if @current is some(game) and game.rounds.size == 1 { note_ledge(game.ledge) }
  if @current is some(game) and game.is_over() { remember(game) }
  projector.play_from_start()
}

fn note_ledge(ledge: Int) { @is_replay = @saved.change(it => it.note_ledge(ledge)) }

fn remember(finished: Game) {
  today = locale.local_date(Clock.now()) else panic("the browser knows its own time zone")
  was_practice = @is_practice
  @saved.change(it => it.add(finished.ledge, finished.answers(), today, is_practice: was_practice))
}

// Goes on from a clip that's been called, to the next one or to the results.
pub fn move_on() {
  if edit @current is some(game) and game.answer is not none {
    if game.is_over() {
      @shows_results = true
    } else {
      game.advance()
      projector.introduce()
    }

    scroll_to_top()
  }
}

pub fn open_record() {
  (@shows_record, @reopened) = (true, none)
  scroll_to_top()
}

pub action reopen(listed: Listed) {
  restart if running

  @reopened = Reopened { listed, game: await replayed(listed.ledge, listed.answers) }
  scroll_to_top()
}

// The game that these answers were given in, as it was at the last one's verdict. Finding its clips
// again can take seconds, so the page is left free between them.
fn replayed(ledge: Int, answers: [Answer]) -> Game {
  var game = Game(ledge)
  for answer in answers {
    await sleep(1ms)
    game.advance()
    game.call(answer.call)
  }

  game
}

pub fn close_record() {
  reopen.stop()
  @shows_record = false
  scroll_to_top()
}

// On a phone, the button that was pressed may be far below where the clip will play.
fn scroll_to_top() { Window.scroll("html", 0, 0) }
