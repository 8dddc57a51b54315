// Which screen is showing, and each way from one to another.
import router
import ./game { Game }
import ./projector
import ./records { Listed, Sitting }
import ./replay { replayed }
import ./saving
import ./stored

// `sitting` is the game as this tab last saved it, and is none until its first call.
pub data Playing { game: Game, sitting: Sitting? }

// A game that has just ended in this tab.
pub data Finished { game: Game, is_practice: Bool }

// The record is opened over the results of a game, or with none over the first screen, and Back
// returns there. A listed game's results are opened over the record in turn.
pub type Showing =
  | first_screen
  | play(Playing)
  | results(Finished)
  | record(over: Finished?)
  | listed_game(row: Listed, game: Game, over: Finished?)

pub var showing = Showing.first_screen

// The game that's in play, if that's the screen.
pub live playing: Playing? = if @showing is :play(current) { current } else { none }

// The results that the player would come back to from the record.
live under_record: Finished? = match @showing {
  :first_screen | :play(_) => none
  :results(finished) => finished
  :record(over) | :listed_game(_, _, over) => over
}

// A link can name a ledge, so that two people can play the same one. Any game that's started from
// the first screen is on that ledge, and Play again chooses a new one.
pub fn start() {
  resume.stop()
  linked = if @showing is :first_screen { router.query("ledge")?.to_int() } else { none }
  show_new_clip(Playing { game: Game(linked else Random.below(1_000_000)), sitting: none })
}

// Goes on with the unfinished game, from the first clip that hasn't been called.
pub action resume() {
  skip if running

  stored.catch_up()
  kept = saving.unfinished else return
  var game = await replayed(kept.ledge, kept.answers)
  game.advance()
  show_new_clip(Playing { game, sitting: kept })
}

pub fn show_new_clip(current: Playing) {
  projector.introduce()
  show(:play(current))
}

pub fn show_verdict(called: Playing) {
  @showing = :play(called)
  projector.play_from_start()

  // An upright phone has the picture above the calls, and may have been scrolled to reach them.
  if Window.matches_media("(orientation: portrait)") { scroll_to_top() }
}

pub fn show_results(finished: Finished) { show(:results(finished)) }

pub fn leave_game() { show(:first_screen) }

pub fn open_record() {
  resume.stop()
  show(:record(@under_record))
}

pub action open_listed(row: Listed) {
  restart if running

  game = await replayed(row.ledge, row.answers)
  show(:listed_game(row, game, @under_record))
}

pub fn close_record() {
  open_listed.stop()
  show(if @under_record is some(finished) { :results(finished) } else { :first_screen })
}

fn show(next: Showing) {
  @showing = next
  scroll_to_top()
}

// On a phone, the button that was pressed may be far below where the clip will play.
fn scroll_to_top() { Window.scroll("html", 0, 0) }
