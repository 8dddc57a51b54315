import test_tabs { css }
import ./helpers/reading { says_practice }
import ./helpers/samples { records_at }
import ./helpers/visit {
  click_slowly, finish_game, load_game, make_calls, open_with, start_game, wait_for_replay,
}

with test_tabs

test "Challenge a friend says so if the game found no threshold" {
  set_time_limit(180s)
  tab = start_game(11)
  make_calls(tab, "FBBBBFBFFFFFFBBFFFBB")
  tab.click("Challenge a friend")
  (words, link) = (tab.copied() else "").cut_text(" http")
  expect words == "Forward or Backward: Time's direction got away from me. Can you do with less?"
  expect link?.ends_with("/?ledge=11") == true
}

test "Challenge a friend gives the result that's shown, and says if that game was practice" {
  set_time_limit(180s)
  tab = open_with(records_at([6, 12]))
  load_game(tab, 11)
  _ = finish_game(tab, 11, 1)
  tab.click("Challenge a friend")
  copied = tab.copied() else ""
  expect copied.contains("at about 1.7 bits. That was practice,") and copied.ends_with("?ledge=11")

  tab.click("Your record")
  tab.click("Open game 2")
  wait_for_replay()
  expect not says_practice(tab)
  tab.click("Challenge a friend")
  copied_later = tab.copied() else ""
  expect copied_later.contains("at about 13 bits. Can you") and copied_later.ends_with("?ledge=12")

  click_slowly(tab, ["Back", "Back"])
  expect tab.has_text(css("h2"), "1.7 bits") and says_practice(tab)
}
