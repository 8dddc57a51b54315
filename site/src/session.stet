// The game that's being played, and all that the player can do to it.
import locale
import router
import storage
import ./clip { Direction }
import ./draft { Draft }
import ./game { Game }
import ./projector
import ./records { Listed, Records, Sitting, Stop }
import ./scorecard { Answer }

// This is none on the first screen.
pub var current: Game? = none
pub var shows_results = false

// The record is shown over the first screen or the results, which are as they were on coming back.
pub var shows_record = false

// A listed game whose results are shown over the record.
pub data Reopened { listed: Listed, game: Game }
pub var reopened: Reopened? = none

// A slot whose save has failed keeps the unsaved value, and stops hearing other tabs. So one slot
// only reads, and always has what the browser holds, and another only writes.
const records_key = "records"
live saved = storage.slot(records_key, Records(), shows_notice: false)
live writer = storage.slot(records_key, Records(), shows_notice: false)

// This is none unless the tab's last call is still unsaved.
var draft: Draft? = none
pub live records = @draft?.over(@saved.value) else @saved.value

// If a call can't be saved, the saved game mustn't go on, or that clip would be called again. Even
// a full browser can remove a key, so this one is there only while the saved game has every call.
const seal_key = "records-seal"
live seal = storage.slot(seal_key, false)

// A tab that couldn't save a call of the game that it's playing still has that in its draft.
live has_every_call = @seal.value or @draft?.is_mid_game() == true

pub live cannot_save = @writer.has_failed or @draft is not none
pub live unfinished = if @has_every_call { @records.unfinished } else { none }

// The current game, as this tab last saved it. This is none until its first call.
var sitting: Sitting? = none

// Until the first call, another tab can still make this game practice.
pub live is_practice =
  @current is some(game) and (@sitting?.is_practice else @records.ledges.has(game.ledge))

// Whether a call in this game would give up another.
pub live would_give_up = @sitting is none and @unfinished is not none

// Why this tab's game can't go on here, if it can't.
pub live stop: Stop? = match (@current, @sitting) {
  (some(game), some(seen)) if not game.is_over() => @records.stop_for(seen, @has_every_call)
  else => none
}

pub live can_call =
  @current is some(game) and game.answer is none and @stop is none and not projector.is_leading_in

// A link can name the ledge for the first game, so that two people can play the same one.
pub fn start() {
  resume.stop()
  is_first = @current is none and @reopened is none
  linked = if is_first { router.query("ledge")?.to_int() } else { none }
  play(Game(linked else Random.below(1_000_000)), none)
}

// Goes on with the unfinished game, from the first clip that hasn't been called.
pub action resume() {
  skip if running

  catch_up()
  kept = @unfinished else return
  var game = await replayed(kept.ledge, kept.answers)
  game.advance()
  play(game, kept)
}

fn play(game: Game, so_far: Sitting?) {
  (@current, @sitting) = (game, so_far)
  (@shows_results, @shows_record, @reopened) = (false, false, none)
  projector.introduce()
  scroll_to_top()
}

// A tab that was asleep may not have heard what the others did.
fn catch_up() {
  @saved.read_again()
  @seal.read_again()
}

// The verdict is shown only once the records have taken the call, and no game is given up before
// the warning has been shown.
pub fn call(direction: Direction) {
  was_warned = @would_give_up
  catch_up()
  if not @can_call or (@would_give_up and not was_warned) { return }

  var called = @current else return
  called.call(direction)
  answer = called.answer else panic("a call gives an answer")
  @sitting = keep(called.ledge, answer) else return
  @current = called
  projector.play_from_start()

  // An upright phone has the picture above the calls, and may have been scrolled to reach them.
  if Window.matches_media("(orientation: portrait)") { scroll_to_top() }
}

// Returns the game with this answer in it, or none if the call was refused.
fn keep(ledge: Int, answer: Answer) -> Sitting? {
  var changed = copy @records
  if @sitting is some(seen) {
    today = locale.local_date(Clock.now()) else panic("the browser knows its own time zone")
    if not changed.go_on(seen, answer, today) { return none }
    save_call(changed)
    seen.after(answer)
  } else {
    begun = changed.begin(ledge, answer)
    save_call(changed)
    begun
  }
}

fn save_call(changed: Records) {
  // The seal is left alone too, since it may be on another tab's game by now.
  if edit @draft is some(own) and own.is_stranded(@saved.value) {
    own.records = changed
    return
  }

  is_saved = save(changed) and Storage.set(:local, seal_key, "true")
  if not is_saved { _ = Storage.set(:local, seal_key, none) }
  @draft = if is_saved { none } else { Draft { base: @saved.value, records: changed } }
  @seal.read_again()
}

// Returns whether the browser now holds these records.
fn save(changed: Records) -> Bool {
  @writer.read_again()
  @writer.set(changed)
  @saved.read_again()
  @saved.value == changed
}

// Goes back to the first screen.
pub fn leave() {
  (@current, @sitting) = (none, none)
  scroll_to_top()
}

// Goes on from a clip that's been called, to the next one or to the results.
pub fn move_on() {
  if @stop is not none { return }
  if edit @current is some(game) and game.answer is not none {
    if game.is_over() {
      @shows_results = true
    } else {
      game.advance()
      projector.introduce()
    }

    scroll_to_top()
  }
}

pub fn open_record() {
  resume.stop()
  (@shows_record, @reopened) = (true, none)
  scroll_to_top()
}

pub action reopen(listed: Listed) {
  restart if running

  @reopened = Reopened { listed, game: await replayed(listed.ledge, listed.answers) }
  scroll_to_top()
}

// The game that these answers were given in, as it was at the last one's verdict. Finding its clips
// again can take seconds, so the page is left free between them.
fn replayed(ledge: Int, answers: [Answer]) -> Game {
  var game = Game(ledge)
  for answer in answers {
    await sleep(1ms)
    game.advance()
    game.call(answer.call)
  }

  game
}

// Returns false, and changes nothing, if the browser won't save the erased record.
pub fn erase_record() -> Bool {
  catch_up()
  var erased = copy @records
  erased.erase()
  if not save(erased) { return false }
  @draft = none
  true
}

pub fn close_record() {
  reopen.stop()
  @shows_record = false
  scroll_to_top()
}

// On a phone, the button that was pressed may be far below where the clip will play.
fn scroll_to_top() { Window.scroll("html", 0, 0) }
