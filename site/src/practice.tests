// Which games are practice, and that those change nothing in the record.
import test_tabs { css }
import ./helpers/reading { says_practice }
import ./helpers/visit {
  call_every_clip, finish_game, load_game, open_quick_tab, start_game, wait_for_lead_in,
}

with test_tabs

test "a replayed ledge is practice, and changes neither the best nor the count of games" {
  set_time_limit(300s)
  tab = start_game(11)
  _ = finish_game(tab, 11, 6)
  expect tab.texts(css("h2")) == ["You sense time's direction at about 5.9 bits."]
  expect not says_practice(tab)

  load_game(tab, 11)
  at_first_clip = says_practice(tab)
  _ = call_every_clip(tab, 11, 0)
  at_last_verdict = says_practice(tab)
  tab.click("See your results")
  expect tab.texts(css("h2")) == ["You sense time's direction at about 1.7 bits."]
  expect tab.texts(css(".best")) == ["Your best, after 1 game, is 5.9 bits."]
  expect at_first_clip and at_last_verdict and says_practice(tab)

  load_game(tab, 12)
  _ = finish_game(tab, 12, 20)
  expect not says_practice(tab)
  expect tab.texts(css(".best")) == ["Your best, after 2 games, is 5.9 bits."]
}

test "a ledge is practice once a clip on it has been called, even if that game wasn't finished" {
  set_time_limit(180s)
  tab = start_game(11)
  load_game(tab, 11)
  expect not says_practice(tab)
  tab.click("Forward")
  load_game(tab, 11)
  expect says_practice(tab)
  _ = finish_game(tab, 11, 6)
  expect tab.count(css(".finding .range")) == 1 and tab.count(css(".best")) == 0
  expect not says_practice(start_game(11, browser: "another"))
}

// Where the other game was played. `beside` is a tab that's opened once this game has started.
type Place = before_a_reload | beside | another_browser

test "a game is practice throughout just if this browser called a clip on its ledge beforehand" {
  set_time_limit(300s)
  place = each(Place.all)
  (ledge, makes_call) = each((11, true), (11, false), (12, true))
  tab = start_game(11)
  other = match place {
    :before_a_reload => tab
    :beside => open_quick_tab()
    :another_browser => open_quick_tab(browser: "another")
  }

  load_game(other, ledge)
  if makes_call { other.click("Forward") }
  if place == :before_a_reload { load_game(tab, 11) }

  is_expected = ledge == 11 and makes_call and place != :another_browser
  for step in ["Forward", "Next clip", "Forward", "Next clip"] {
    expect says_practice(tab) == is_expected
    tab.click(step)
    wait_for_lead_in()
  }
}

test "of two games at once on one ledge, only the first to make a call counts" {
  set_time_limit(300s)
  (late, early) = (start_game(11), start_game(11))
  _ = finish_game(early, 11, 6)
  _ = finish_game(late, 11, 0)
  expect says_practice(late) and not says_practice(early)
  expect late.texts(css(".best")) == ["Your best, after 1 game, is 5.9 bits."]
}

test "a ledge is remembered exactly, however large its number" {
  ledge = each(-5, 9_007_199_254_740_993, Int.max_value())
  tab = start_game(ledge)
  tab.click("Forward")
  load_game(tab, ledge)
  expect says_practice(tab)
  load_game(tab, ledge - 1)
  expect not says_practice(tab)
}
