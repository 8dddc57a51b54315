// A game's warm-up, which is left out of the threshold and the level.
import test_tabs { css }
import ./standing { standing_in }
import ./visit { load_game, make_calls, start_game }

// On ledge 11, this misses two clips, and then reads every clip of 6 bits or more.
const slow_start = "FBFFFBBFFFBBBBBFBBBBFBB"

test "a slow start spoils neither a game's threshold, nor the level, nor the best" with test_tabs {
  set_time_limit(180s)
  tab = start_game(11)
  make_calls(tab, slow_start)
  expect tab.texts(css(".scores dd")) == ["16 of 20", "19 of 20"]
  expect tab.texts(css("h2")) == ["You sense time's direction at about 6.8 bits."]
  expect tab.has_text(css(".range"), "between 3.9 and 19 bits")
  expect tab.count(css(".history tbody tr")) == 23 and tab.count(css(".dot")) == 23
  tab.click("Challenge a friend")
  expect (tab.copied() else "").contains("at about 6.8 bits.")

  load_game(tab, 12)
  make_calls(tab, "BBFBBBBBBBFFBBFFBBFFFB")
  expect tab.texts(css("h2")) == ["You sense time's direction at about 11 bits."]
  expect tab.has_text(css(".range"), "between 6.3 and 32 bits")
  expect standing_in(tab) == [
    "8.7 bits",
    "Probably between 5.4 and 16, from 2 games.",
    "Your best, after 2 games, is 6.8 bits.",
  ]
}

test "someone who misses four clips and then reads sixteen is told their threshold" with test_tabs {
  set_time_limit(180s)
  tab = start_game(11)
  make_calls(tab, "FBBBFFBFBBFFFBFBFBBBFFB")
  expect tab.texts(css(".scores dd"))[0] == "15 of 20"
  expect tab.texts(css("h2")) == ["You sense time's direction at about 1.7 bits."]
  expect tab.has_text(css(".range"), "between 1.7 and 2.2 bits")
}
