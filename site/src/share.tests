import test_tabs
import ./helpers/visit { make_calls, start_game }

with test_tabs

test "Challenge a friend says so if the game found no threshold" {
  set_time_limit(180s)
  tab = start_game(11)
  make_calls(tab, "FBBBBFBFFFFFFBBFFFBB")
  tab.click("Challenge a friend")
  (words, link) = (tab.copied() else "").cut_text(" http")
  expect words == "Forward or Backward: Time's direction got away from me. Can you do with less?"
  expect link?.ends_with("/?ledge=11") == true
}
