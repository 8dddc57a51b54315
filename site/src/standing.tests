import test_tabs { css }
import ./helpers/reading { no_level, standing_in }
import ./helpers/samples { records_at }
import ./helpers/visit { finish_game, load_game, open_with }

with test_tabs

test "the level is on the first screen and the results, and takes in the game that's just ended" {
  set_time_limit(180s)
  tab = open_with(records_at([6]))
  expect standing_in(tab) == [
    "5.9 bits",
    "Probably between 3.7 and 12, from 1 game.",
    "Your best, after 1 game, is 5.9 bits.",
  ]

  load_game(tab, 12)
  _ = finish_game(tab, 12, 12)
  expected: List<Text> = [
    "9.5 bits",
    "Probably between 6.3 and 16, from 2 games.",
    "Your best, after 2 games, is 5.9 bits.",
  ]
  expect tab.texts(css("h2")) == ["You sense time's direction at about 13 bits."]
  expect standing_in(tab) == expected
  tab.reload()
  expect standing_in(tab) == expected

  (level, best) = (tab.bounding_box(css(".standing .figure")), tab.bounding_box(css(".best")))
  expect level.y < best.y and level.height > 2.0 * best.height
}

test "there's no level until a game has found a threshold" {
  tab = open_with(records_at(each(List<Int>(), List.filled(1, 1000))))
  expect standing_in(tab) == [no_level]
}
