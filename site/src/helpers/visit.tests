// Opens the page and plays it, for the page tests.
import json
import test_tabs { BrowserTab, css, open_blank_tab, wait }
import ../clip { Direction }
import ../game { Game }
import ../records { Records }
import ./samples { call_for, calls_in }

// Starts a game on a ledge that's always the same, and waits until its first clip can be called.
pub fn start_game(ledge: Int, browser: Str = "tab") -> BrowserTab {
  tab = open_quick_tab(browser: browser)
  load_game(tab, ledge)
  tab
}

// An empty tab, in which a clip has few frames and a short lead-in.
pub fn open_quick_tab(browser: Str = "tab") -> BrowserTab {
  tab = open_blank_tab(browser: browser)
  tab.set_frame_rate(10)
  tab.set_reduced_motion(true)
  tab
}

// Loads the page afresh in a quick tab, and starts a game there.
pub fn load_game(tab: BrowserTab, ledge: Int) {
  tab.visit("/?ledge={ledge}")
  tab.click("Start")
  wait_for_lead_in()
}

// The first screen of a browser that has saved these records.
pub fn open_with(records: Records, address: Str = "/") -> BrowserTab {
  tab = open_quick_tab()
  tab.store(:local, "records", json.encode(records))
  tab.visit(address)
  tab
}

// What the browser has really saved, whatever the tab shows.
pub fn saved_in(tab: BrowserTab) -> Records {
  json.decode<Records>(tab.stored(:local, "records") else "\{}")
}

// Changes what's saved as another tab would, while this one is asleep and hears nothing.
pub fn change_unheard(tab: BrowserTab, change: fn(edit Records)) {
  var records = saved_in(tab)
  change(edit records)
  tab.store(:local, "records", json.encode(records), is_heard: false)
  tab.store(:local, "records-seal", "true", is_heard: false)
}

pub fn wait_for_lead_in() { wait(700ms) }

// A saved game's clips are found again one at a time.
pub fn wait_for_replay() { wait(600ms) }

// Waits before each click, so that none is taken for the second half of a double press.
pub fn click_slowly(tab: BrowserTab, targets: [Str]) {
  for target in targets {
    wait(1s)
    tab.click(target)
  }
}

// Makes this call on the page, and in a game of the test's own that has the same ledge.
pub fn call_both(tab: BrowserTab, edit twin: Game, direction: Direction) {
  tab.click(direction.label)
  twin.call(direction)
}

pub fn advance_both(tab: BrowserTab, edit twin: Game) {
  tab.click("Next clip")
  twin.advance()
  wait_for_lead_in()
}

// Plays to the last verdict, as someone who senses this many bits. Returns the test's own copy of
// the game.
pub fn call_every_clip(tab: BrowserTab, ledge: Int, senses: Int) -> Game {
  var twin = Game(ledge)
  call_through(tab, edit twin, game.length, senses)
  twin
}

// Plays on in the same way, to the verdict on the clip with this number.
pub fn call_through(tab: BrowserTab, edit twin: Game, last: Int, senses: Int) {
  loop {
    call_both(tab, edit twin, call_for(twin, senses))
    if twin.card.answers.size == last { break }
    advance_both(tab, edit twin)
  }
}

// Presses Continue, which has to name this clip, and waits until the clip can be called.
pub fn continue_at(tab: BrowserTab, clip: Int) {
  tab.click("Continue at clip {clip}")
  wait_for_replay()
  wait_for_lead_in()
  expect tab.is_visible("Clip {clip} of 20")
}

// Plays every clip, and then goes on to the results.
pub fn finish_game(tab: BrowserTab, ledge: Int, senses: Int) -> Game {
  twin = call_every_clip(tab, ledge, senses)
  tab.click("See your results")
  twin
}

// Makes each of these calls, which are spelled as `calls_in` reads them, and goes on after each.
pub fn make_calls(tab: BrowserTab, letters: Str) {
  for call in calls_in(letters) {
    tab.click(call.label)
    tab.press("n")
    wait_for_lead_in()
  }
}

// Whether the tab gives this reason, and has no button or key that makes a call or goes on.
pub fn is_stopped(tab: BrowserTab, reason: Str) -> Bool {
  before = (tab.stored(:local, "records"), tab.count(css(".dot")))
  for key in ["left", "right", "n", "right"] {
    tab.press(key)
    wait_for_lead_in()
  }

  (tab.stored(:local, "records"), tab.count(css(".dot"))) == before
    and tab.texts(css(".turn h2")) == [reason]
    and tab.texts(css(".turn button")) == ["Go to the first screen"]
}
