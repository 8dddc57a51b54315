import random
import test_tabs { BrowserTab, css, wait }
import ./records { Records, hundred_games }
import ./helpers/layout { is_inside, scroll_list }
import ./helpers/reading { no_level, rows_in, says_practice, standing_in, today }
import ./helpers/samples { records_at }
import ./helpers/visit {
  click_slowly, continue_at, finish_game, load_game, open_quick_tab, open_with, saved_in,
  start_game, wait_for_lead_in, wait_for_replay,
}

with test_tabs

test "the record is empty at first, and leads back to the first screen" {
  tab = open_with(Records())
  tab.click("Your record")
  expect tab.has_text(css("main"), "Your record is empty.") and rows_in(tab).is_empty()
  expect standing_in(tab) == [no_level]
  tab.click("Back")
  expect tab.is_visible("Start")
}

test "finished games are listed newest first, without practice, and a reload changes nothing" {
  set_time_limit(300s)
  tab = open_quick_tab()
  for (ledge, senses) in [(11, 6), (12, 12), (13, 1000), (11, 1)] {
    load_game(tab, ledge)
    _ = finish_game(tab, ledge, senses)
  }

  tab.click("Your record")
  for _ in 0..2 {
    expect rows_in(tab)
      == ["3 {today} 0 20 None", "2 {today} 15 20 13 bits", "1 {today} 16 20 5.9 bits"]
    expect standing_in(tab) == [
      "9.5 bits",
      "Probably between 6.3 and 16, from 2 games.",
      "Your best, after 3 games, is 5.9 bits.",
    ]
    tab.reload()
    tab.click("Your record")
  }
}

test "a game is dated by the player's own day, and the record leads back to its results" {
  set_time_limit(180s)
  tab = open_quick_tab()
  tab.set_time_zone("Pacific/Honolulu")
  load_game(tab, 11)
  _ = finish_game(tab, 11, 6)
  wait(48h)
  tab.click("Your record")
  expect rows_in(tab) == ["1 Feb 28, 2027 16 20 5.9 bits"]
  tab.click("Back")
  expect tab.texts(css("h2")) == ["You sense time's direction at about 5.9 bits."]
}

test "a game after the hundredth pushes the first off the list, and the whole record fits a phone" {
  set_time_limit(300s)
  tab = open_with(hundred_games())
  load_game(tab, 13)
  _ = finish_game(tab, 13, 20)
  tab.click("Your record")
  expect tab.texts(css(".best")) == ["Your best, after 101 games, is 5.9 bits."]
  for (width, height) in [(320, 568), (390, 800), (600, 900), (844, 390), (1280, 800)] {
    tab.resize(width, height)
    scroll_list(tab, css(".games"), -9000.0)
    expect rows_in(tab)[0].starts_with("101 {today} ")
    scroll_list(tab, css(".games"), 9000.0)
    expect rows_in(tab).last()?.starts_with("2 Jan 1, 2027 ") == true

    chart = tab.bounding_box(css(".card:has(> .trend)"))
    expect tab.bounding_boxes(css(".trend :is(text, circle)")).all(mark => is_inside(mark, chart))
    list = tab.bounding_box(css(".games"))
    expect tab.bounding_boxes(css(".games th")).all(heading => is_inside(heading, list))
    expect not tab.overflows_horizontally(css("html, .card, .games, .games th, .games td"))
  }
}

// All that the results say about their own game.
fn results_in(tab: BrowserTab) -> List<Text> {
  tab.texts(css("h2, .range, .scores dd, .curves g text, .history tbody tr"))
}

test "a row opens the results that its game ended with, and looking changes nothing" {
  set_time_limit(180s)
  tab = start_game(11)
  _ = finish_game(tab, 11, 6)
  first_time = results_in(tab)
  load_game(tab, 12)
  _ = finish_game(tab, 12, 12)
  tab.reload()
  saved = tab.stored(:local, "records")

  tab.click("Your record")
  tab.point_at(css(`.games tr:has([aria-label="Open game 1"])`), 400.0, 10.0)
  tab.pointer_down()
  tab.pointer_up()
  wait_for_replay()
  expect tab.texts(css(".eyebrow")) == ["Game 1 · {today}"]
  expect results_in(tab) == first_time
  expect tab.texts(css("h2")) == ["You sense time's direction at about 5.9 bits."]
  expect tab.texts(css(".scores dd")) == ["16 of 20", "20 of 20"]
  clips = tab.texts(css(".history tbody tr"))
  expect clips.size == 22 and clips.count(clip => clip.contains("Not counted")) == 2
  expect clips[11] == "12 10 Right Forward Forward"
  tab.click("Watch clip 12")
  expect tab.has_text(css("dialog"), "which makes 10 bits for forward")
  tab.click("Close")

  tab.click(each("Back", "Your record"))
  expect rows_in(tab).size == 2
  expect tab.stored(:local, "records") == saved
}

test "Challenge a friend gives the result that's shown, and says if that game was practice" {
  set_time_limit(180s)
  tab = open_with(records_at([6, 12]))
  load_game(tab, 11)
  _ = finish_game(tab, 11, 1)
  tab.click("Challenge a friend")
  copied = tab.copied() else ""
  expect copied.contains("at about 1.7 bits. That was practice,") and copied.ends_with("?ledge=11")

  tab.click("Your record")
  tab.click("Open game 2")
  wait_for_replay()
  expect not says_practice(tab)
  tab.click("Challenge a friend")
  copied_later = tab.copied() else ""
  expect copied_later.contains("at about 13 bits. Can you") and copied_later.ends_with("?ledge=12")

  click_slowly(tab, ["Back", "Back"])
  expect tab.has_text(css("h2"), "1.7 bits") and says_practice(tab)
}

test "Play again on a listed game's results starts on a new ledge, whatever the link names" {
  tab = open_with(records_at([6]), address: "/?ledge=11")
  tab.click("Your record")
  tab.click("Open game 1")
  wait_for_replay()
  tab.click("Play again")
  expect tab.is_visible("Clip 1 of 20") and not says_practice(tab)
}

test "a row shows that it's opening, and doesn't open once the record has been left" {
  tab = open_with(records_at([6]))
  tab.click("Your record")
  tab.click("Open game 1")
  expect tab.attribute("Open game 1", "aria-busy") == "true"
  tab.click("Back")
  wait_for_replay()
  expect tab.is_visible("Start")
}

test "once ten games have found a threshold, the record says how the level has changed" {
  set_time_limit(120s)
  (first, rest, games, level, comparison) = each(
    (20, 6, 9, "10 bits", ""),
    (
      20,
      6,
      10,
      "5.9 bits",
      "You're keener. The five games before gave 22 bits, between 17 and 29.",
    ),
    (
      6,
      20,
      10,
      "22 bits",
      "You're duller. The five games before gave 5.9 bits, between 4.7 and 7.4.",
    ),
    (
      6,
      6,
      10,
      "5.9 bits",
      "There's no clear change. The five games before gave 5.9 bits, between 4.7 and 7.4.",
    ),
  )
  tab = open_with(records_at(List.filled_by(games, i => if i < 5 { first } else { rest })))
  tab.click("Your record")
  expect standing_in(tab)[0] == level
  expect tab.texts(css(".comparison")).join("") == comparison
}

test "an old record is added to, and erasing it asks first and keeps the ledges" {
  set_time_limit(300s)
  tab = open_quick_tab()
  tab.store(:local, "records", `{"games":3,"best":4.0,"ledges":[11]}`)
  tab.visit("/")
  expect standing_in(tab) == [no_level, "Your best, after 3 games, is 4.0 bits."]
  tab.click("Your record")
  expect rows_in(tab).is_empty() and tab.is_visible("Erase my record")
  load_game(tab, 11)
  expect says_practice(tab)

  load_game(tab, 12)
  _ = finish_game(tab, 12, 12)
  tab.click("Your record")
  saved = tab.stored(:local, "records")
  for by_key in [false, true] {
    click_slowly(tab, ["Erase my record"])
    if by_key { tab.press("escape") } else { tab.click("Cancel") }

    expect tab.stored(:local, "records") == saved
    expect rows_in(tab) == ["4 {today} 15 20 13 bits"]
    expect standing_in(tab) == [
      "13 bits",
      "Probably between 8.0 and 38, from 1 game.",
      "Your best, after 4 games, is 4.0 bits.",
    ]
  }

  click_slowly(tab, ["Erase my record"])
  tab.click("Erase")
  expect tab.has_text(css("main"), "Your record is empty.") and standing_in(tab) == [no_level]
  expect tab.stored_keys(:local)
    .all(key => not (tab.stored(:local, key) else "").contains("evidence"))
  for ledge in [11, 12] {
    load_game(tab, ledge)
    expect says_practice(tab)
  }

  load_game(tab, 13)
  _ = finish_game(tab, 13, 1000)
  tab.click("Your record")
  expect rows_in(tab) == ["1 {today} 0 20 None"]
}

test "a game that's being played in another tab outlasts erasing, and can still be continued" {
  tab = open_with(records_at([6]))
  other = start_game(12)
  other.click("Forward")
  click_slowly(tab, ["Your record", "Erase my record", "Erase", "Back"])
  other.click("Next clip")
  wait_for_lead_in()
  other.click("Forward")
  expect standing_in(tab) == [no_level]
  continue_at(tab, 3)
  expect not says_practice(tab)
}

const question = "Erase your record?"

test "asking about erasing stops a game from opening, and the question doesn't come back unasked" {
  set_time_limit(120s)
  tab = open_with(records_at([6]))
  for step in ["Your record", "Open game 1", "Erase my record"] { tab.click(step) }

  wait(20s)
  expect tab.is_visible(question) and tab.count(css(".record")) == 1
  tab.click("Cancel")
  click_slowly(tab, ["Open game 1"])
  wait_for_replay()
  tab.click("Back")
  expect rows_in(tab).size == 1 and not tab.is_visible(question)
}

// Where a player is. A game is `opening` until they've waited for it.
type Place = first_screen | record | opening | asking | results

// What can be pressed there, and where that leads. "" is a wait.
fn moves_from(place: Place) -> List<(Text, Place)> {
  match place {
    :first_screen => [("Your record", :record), ("", :first_screen)]
    :record => [("Open game 1", :opening), ("Erase my record", :asking), ("Back", :first_screen)]
    :opening => [
      ("Open game 2", :opening),
      ("Erase my record", :asking),
      ("Back", :first_screen),
      ("", :results),
    ]
    :asking => [("Cancel", :record), ("", :asking)]
    :results => [("Back", :record), ("Your record", :record)]
  }
}

test "however a player gets about, the question about erasing shows just from asking to answering" {
  set_time_limit(180s)
  tab = open_with(records_at([6, 12]))
  var place = Place.first_screen, rng = random.new(each(0..3))
  for _ in 0..50 {
    moves = moves_from(place)
    (target, next) = moves[rng.below(moves.size)]
    if target == "" { wait_for_replay() } else { tab.press_in(target, "enter") }

    place = next
    expect tab.is_visible(question) == (place == :asking)
    expect (tab.count(css(".record")) == 1) == (place is :record | :opening | :asking)
    expect (tab.count(css(".history")) == 1) == (place == :results)
  }

  expect saved_in(tab).games == 2
}
