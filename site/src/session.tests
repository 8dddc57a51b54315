import test_tabs { BrowserTab, css }
import ./visit { call_every_clip, finish_game, load_game, start_game }

with test_tabs

fn says_practice(tab: BrowserTab) -> Bool { tab.screen().lower_ascii().contains("practice") }

test "a replayed ledge is practice, and changes neither the best nor the count of games" {
  set_time_limit(300s)
  tab = start_game(11)
  _ = finish_game(tab, 11, 6)
  expect tab.texts(css("h2")) == ["You sense time's direction at about 5.9 bits."]
  expect not says_practice(tab)

  load_game(tab, 11)
  at_first_clip = says_practice(tab)
  _ = call_every_clip(tab, 11, 0)
  at_last_verdict = says_practice(tab)
  tab.click("See your results")
  expect tab.texts(css("h2")) == ["You sense time's direction at about 1.7 bits."]
  expect tab.texts(css(".best")) == ["Your best, after 1 game, is 5.9 bits."]
  expect at_first_clip and at_last_verdict and says_practice(tab)

  load_game(tab, 12)
  _ = finish_game(tab, 12, 20)
  expect not says_practice(tab)
  expect tab.texts(css(".best")) == ["Your best, after 2 games, is 5.9 bits."]
}
