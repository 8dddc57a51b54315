// Erasing the record, and the question that comes first. unsaved.tests has erasing that fails.
import random
import test_tabs { css, wait }
import ./helpers/reading { no_level, rows_in, says_practice, standing_in, today }
import ./helpers/samples { records_at }
import ./helpers/visit {
  click_slowly, continue_at, finish_game, load_game, open_quick_tab, open_with, saved_in,
  start_game, wait_for_lead_in, wait_for_replay,
}

with test_tabs

test "an old record is added to, and erasing it asks first and keeps the ledges" {
  set_time_limit(300s)
  tab = open_quick_tab()
  tab.store(:local, "records", `{"games":3,"best":4.0,"ledges":[11]}`)
  tab.visit("/")
  expect standing_in(tab) == [no_level, "Your best, after 3 games, is 4.0 bits."]
  tab.click("Your record")
  expect rows_in(tab).is_empty() and tab.is_visible("Erase my record")
  load_game(tab, 11)
  expect says_practice(tab)

  load_game(tab, 12)
  _ = finish_game(tab, 12, 12)
  tab.click("Your record")
  saved = tab.stored(:local, "records")
  for by_key in [false, true] {
    click_slowly(tab, ["Erase my record"])
    if by_key { tab.press("escape") } else { tab.click("Cancel") }

    expect tab.stored(:local, "records") == saved
    expect rows_in(tab) == ["4 {today} 15 20 13 bits"]
    expect standing_in(tab) == [
      "13 bits",
      "Probably between 8.0 and 38, from 1 game.",
      "Your best, after 4 games, is 4.0 bits.",
    ]
  }

  click_slowly(tab, ["Erase my record"])
  tab.click("Erase")
  expect tab.has_text(css("main"), "Your record is empty.") and standing_in(tab) == [no_level]
  expect tab.stored_keys(:local)
    .all(key => not (tab.stored(:local, key) else "").contains("evidence"))
  for ledge in [11, 12] {
    load_game(tab, ledge)
    expect says_practice(tab)
  }

  load_game(tab, 13)
  _ = finish_game(tab, 13, 1000)
  tab.click("Your record")
  expect rows_in(tab) == ["1 {today} 0 20 None"]
}

test "a game that's being played in another tab outlasts erasing, and can still be continued" {
  tab = open_with(records_at([6]))
  other = start_game(12)
  other.click("Forward")
  click_slowly(tab, ["Your record", "Erase my record", "Erase", "Back"])
  other.click("Next clip")
  wait_for_lead_in()
  other.click("Forward")
  expect standing_in(tab) == [no_level]
  continue_at(tab, 3)
  expect not says_practice(tab)
}

const question = "Erase your record?"

test "asking about erasing stops a game from opening, and the question doesn't come back unasked" {
  set_time_limit(120s)
  tab = open_with(records_at([6]))
  for step in ["Your record", "Open game 1", "Erase my record"] { tab.click(step) }

  wait(20s)
  expect tab.is_visible(question) and tab.count(css(".record")) == 1
  tab.click("Cancel")
  click_slowly(tab, ["Open game 1"])
  wait_for_replay()
  tab.click("Back")
  expect rows_in(tab).size == 1 and not tab.is_visible(question)
}

// Where a player is. A game is `opening` until they've waited for it.
type Place = first_screen | record | opening | asking | results

// What can be pressed there, and where that leads. "" is a wait.
fn moves_from(place: Place) -> List<(Text, Place)> {
  match place {
    :first_screen => [("Your record", :record), ("", :first_screen)]
    :record => [("Open game 1", :opening), ("Erase my record", :asking), ("Back", :first_screen)]
    :opening => [
      ("Open game 2", :opening),
      ("Erase my record", :asking),
      ("Back", :first_screen),
      ("", :results),
    ]
    :asking => [("Cancel", :record), ("", :asking)]
    :results => [("Back", :record), ("Your record", :record)]
  }
}

test "however a player gets about, the question about erasing shows just from asking to answering" {
  set_time_limit(180s)
  tab = open_with(records_at([6, 12]))
  var place = Place.first_screen, rng = random.new(each(0..3))
  for _ in 0..50 {
    moves = moves_from(place)
    (target, next) = moves[rng.below(moves.size)]
    if target == "" { wait_for_replay() } else { tab.press_in(target, "enter") }

    place = next
    expect tab.is_visible(question) == (place == :asking)
    expect (tab.count(css(".record")) == 1) == (place is :record | :opening | :asking)
    expect (tab.count(css(".history")) == 1) == (place == :results)
  }

  expect saved_in(tab).games == 2
}
