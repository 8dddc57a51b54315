// Which screen is showing, however the player gets about.
import test_tabs { BrowserTab, css, open_tab, wait }
import ./helpers/reading { is_warned, no_level, says_practice, standing_in, today }
import ./helpers/samples { records_at, usual_calls }
import ./helpers/visit {
  click_slowly, load_game, make_calls, open_quick_tab, open_with, saved_in, start_game,
  wait_for_lead_in, wait_for_replay,
}

with test_tabs

test "a link names the ledge of every game that's started from the first screen" {
  tab = start_game(12)
  tab.click("Forward")
  load_game(tab, 11)
  click_slowly(tab, ["Go back", "Start", "Backward"])
  expect tab.texts(css(".verdict h2")) == ["Right."]
  expect tab.texts(css(".verdict dd"))[0] == "181 bits"
  expect saved_in(tab).unfinished?.ledge == 11 and not says_practice(tab)
}

test "a game that's being continued doesn't open once the player has gone elsewhere" {
  set_time_limit(120s)
  (elsewhere, way_back) = each(("Your record", "Back"), ("Start", "Go back"))
  tab = start_game(11)
  make_calls(tab, usual_calls[..14])
  tab.visit("/")
  tab.click("Continue at clip 15")
  expect tab.attribute("Continue at clip 15", "aria-busy") == "true"
  tab.click(elsewhere)
  wait(20s)
  if elsewhere == "Start" {
    expect tab.is_visible("Clip 1 of 20") and is_warned(tab)
  } else {
    expect tab.texts(css("h2")) == ["Your record"]
  }

  tab.click(way_back)
  expect tab.is_visible("Continue at clip 15")
}

fn expect_keys_to_do_nothing(tab: BrowserTab) {
  before = (tab.screen(), tab.stored(:local, "records"))
  for key in ["left", "right", "r", "n"] {
    tab.press(key)
    wait_for_lead_in()
    expect (tab.screen(), tab.stored(:local, "records")) == before
  }
}

test "Back retraces the way from the results to a listed game, and the game's keys do nothing" {
  set_time_limit(180s)
  tab = start_game(11)
  make_calls(tab, usual_calls)
  finding = "You sense time's direction at about 5.9 bits."
  expect tab.texts(css(".eyebrow, h2")) == [finding]
  expect_keys_to_do_nothing(tab)

  steps: List<(Text, List<Text>)> = [
    ("Your record", ["Your record"]),
    ("Open game 1", ["Game 1 · {today}", finding]),
    ("Back", ["Your record"]),
    ("Back", [finding]),
  ]
  for (button, headings) in steps {
    tab.click(button)
    wait_for_replay()
    expect tab.texts(css(".eyebrow, h2")) == headings
    expect_keys_to_do_nothing(tab)
  }
}

test "a listed game's results stay open when another tab erases the record" {
  set_time_limit(120s)
  tab = open_with(records_at([6]))
  click_slowly(tab, ["Your record", "Open game 1"])
  wait_for_replay()
  other = open_quick_tab()
  other.visit("/")
  click_slowly(other, ["Your record", "Erase my record", "Erase"])
  expect tab.texts(css(".eyebrow, h2"))
    == ["Game 1 · Jan 1, 2027", "You sense time's direction at about 5.9 bits."]
  expect standing_in(tab) == [no_level]
  tab.click("Back")
  expect tab.has_text(css("main"), "Your record is empty.")
}

test "a link with a mangled ledge still starts a game" {
  tab = open_tab("/?ledge={each("waterfall", "-5", "99999999999999999999999")}")
  tab.click("Start")
  expect tab.is_visible("Clip 1 of 20")
}

test "Play again on a listed game's results starts on a new ledge, whatever the link names" {
  tab = open_with(records_at([6]), address: "/?ledge=11")
  tab.click("Your record")
  tab.click("Open game 1")
  wait_for_replay()
  tab.click("Play again")
  expect tab.is_visible("Clip 1 of 20") and not says_practice(tab)
}

test "a row shows that it's opening, and doesn't open once the record has been left" {
  tab = open_with(records_at([6]))
  tab.click("Your record")
  tab.click("Open game 1")
  expect tab.attribute("Open game 1", "aria-busy") == "true"
  tab.click("Back")
  wait_for_replay()
  expect tab.is_visible("Start")
}
