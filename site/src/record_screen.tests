import test_tabs { BrowserTab, css, wait }
import ./records { Records, hundred_games }
import ./helpers/layout { is_inside, scroll_list }
import ./helpers/reading { no_level, rows_in, standing_in, today }
import ./helpers/samples { records_at }
import ./helpers/visit {
  finish_game, load_game, open_quick_tab, open_with, start_game, wait_for_replay,
}

with test_tabs

test "the record is empty at first, and leads back to the first screen" {
  tab = open_with(Records())
  tab.click("Your record")
  expect tab.has_text(css("main"), "Your record is empty.") and rows_in(tab).is_empty()
  expect standing_in(tab) == [no_level]
  tab.click("Back")
  expect tab.is_visible("Start")
}

test "finished games are listed newest first, without practice, and a reload changes nothing" {
  set_time_limit(300s)
  tab = open_quick_tab()
  for (ledge, senses) in [(11, 6), (12, 12), (13, 1000), (11, 1)] {
    load_game(tab, ledge)
    _ = finish_game(tab, ledge, senses)
  }

  tab.click("Your record")
  for _ in 0..2 {
    expect rows_in(tab)
      == ["3 {today} 0 20 None", "2 {today} 15 20 13 bits", "1 {today} 16 20 5.9 bits"]
    expect standing_in(tab) == [
      "9.5 bits",
      "Probably between 6.3 and 16, from 2 games.",
      "Your best, after 3 games, is 5.9 bits.",
    ]
    tab.reload()
    tab.click("Your record")
  }
}

test "a game is dated by the player's own day, and the record leads back to its results" {
  set_time_limit(180s)
  tab = open_quick_tab()
  tab.set_time_zone("Pacific/Honolulu")
  load_game(tab, 11)
  _ = finish_game(tab, 11, 6)
  wait(48h)
  tab.click("Your record")
  expect rows_in(tab) == ["1 Feb 28, 2027 16 20 5.9 bits"]
  tab.click("Back")
  expect tab.texts(css("h2")) == ["You sense time's direction at about 5.9 bits."]
}

test "a game after the hundredth pushes the first off the list, and the whole record fits a phone" {
  set_time_limit(300s)
  tab = open_with(hundred_games())
  load_game(tab, 13)
  _ = finish_game(tab, 13, 20)
  tab.click("Your record")
  expect tab.texts(css(".best")) == ["Your best, after 101 games, is 5.9 bits."]
  for (width, height) in [(320, 568), (390, 800), (600, 900), (844, 390), (1280, 800)] {
    tab.resize(width, height)
    scroll_list(tab, css(".games"), -9000.0)
    expect rows_in(tab)[0].starts_with("101 {today} ")
    scroll_list(tab, css(".games"), 9000.0)
    expect rows_in(tab).last()?.starts_with("2 Jan 1, 2027 ") == true

    chart = tab.bounding_box(css(".card:has(> .trend)"))
    expect tab.bounding_boxes(css(".trend :is(text, circle)")).all(mark => is_inside(mark, chart))
    list = tab.bounding_box(css(".games"))
    expect tab.bounding_boxes(css(".games th")).all(heading => is_inside(heading, list))
    expect not tab.overflows_horizontally(css("html, .card, .games, .games th, .games td"))
  }
}

// All that the results say about their own game.
fn results_in(tab: BrowserTab) -> List<Text> {
  tab.texts(css("h2, .range, .scores dd, .curves g text, .history tbody tr"))
}

test "a row opens the results that its game ended with, and looking changes nothing" {
  set_time_limit(180s)
  tab = start_game(11)
  _ = finish_game(tab, 11, 6)
  first_time = results_in(tab)
  load_game(tab, 12)
  _ = finish_game(tab, 12, 12)
  tab.reload()
  saved = tab.stored(:local, "records")

  tab.click("Your record")
  tab.point_at(css(`.games tr:has([aria-label="Open game 1"])`), 400.0, 10.0)
  tab.pointer_down()
  tab.pointer_up()
  wait_for_replay()
  expect tab.texts(css(".eyebrow")) == ["Game 1 · {today}"]
  expect results_in(tab) == first_time
  expect tab.texts(css("h2")) == ["You sense time's direction at about 5.9 bits."]
  expect tab.texts(css(".scores dd")) == ["16 of 20", "20 of 20"]
  clips = tab.texts(css(".history tbody tr"))
  expect clips.size == 22 and clips.count(clip => clip.contains("Not counted")) == 2
  expect clips[11] == "12 10 Right Forward Forward"
  tab.click("Watch clip 12")
  expect tab.has_text(css("dialog"), "which makes 10 bits for forward")
  tab.click("Close")

  tab.click(each("Back", "Your record"))
  expect rows_in(tab).size == 2
  expect tab.stored(:local, "records") == saved
}

test "once ten games have found a threshold, the record says how the level has changed" {
  set_time_limit(120s)
  (first, rest, games, level, comparison) = each(
    (20, 6, 9, "10 bits", ""),
    (
      20,
      6,
      10,
      "5.9 bits",
      "You're keener. The five games before gave 22 bits, between 17 and 29.",
    ),
    (
      6,
      20,
      10,
      "22 bits",
      "You're duller. The five games before gave 5.9 bits, between 4.7 and 7.4.",
    ),
    (
      6,
      6,
      10,
      "5.9 bits",
      "There's no clear change. The five games before gave 5.9 bits, between 4.7 and 7.4.",
    ),
  )
  tab = open_with(records_at(List.filled_by(games, i => if i < 5 { first } else { rest })))
  tab.click("Your record")
  expect standing_in(tab)[0] == level
  expect tab.texts(css(".comparison")).join("") == comparison
}
