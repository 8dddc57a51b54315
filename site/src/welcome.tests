// The unfinished game, which the first screen offers to continue.
import test_tabs { css }
import ./game { Game }
import ./helpers/reading { is_warned, offers_continue, rows_in, says_practice, today }
import ./helpers/samples { played, records_at }
import ./helpers/visit {
  call_both, call_through, click_slowly, continue_at, load_game, open_quick_tab, open_with,
  saved_in, start_game, wait_for_replay,
}

with test_tabs

test "a game is kept from its first call, even if its tab is closed" {
  tab = start_game(11)
  tab.reload()
  expect tab.is_visible("Start") and not offers_continue(tab)
  load_game(tab, 11)
  expect not is_warned(tab)
  tab.click("Forward")
  tab.close()

  later = open_quick_tab()
  later.visit("/")
  expect later.is_visible("Start")
  continue_at(later, 2)
  expect not is_warned(later) and not says_practice(later)
}

test "a continued game goes on from the first clip that's still to call, and ends as it would have" {
  set_time_limit(180s)
  tab = start_game(11)
  var twin = Game(11)
  call_through(tab, edit twin, 14, 6)
  tab.reload()
  continue_at(tab, 15)
  expect tab.texts(css(".scores dd"))[0] == "11 of 14" and not says_practice(tab)
  twin.advance()
  call_both(tab, edit twin, :backward)
  expect tab.is_visible("It ran forward. The ideal observer can't say, so this one doesn't count.")

  tab.reload()
  tab.visit("/?ledge=12")
  continue_at(tab, 15)
  twin.advance()
  call_through(tab, edit twin, 15, 6)
  expect tab.texts(css(".verdict dd"))[0] == "12 bits"
  tab.reload()
  continue_at(tab, 16)
  twin.advance()
  call_through(tab, edit twin, 20, 6)
  expect tab.is_visible("See your results")

  tab.reload()
  expect tab.is_visible("Start") and not offers_continue(tab)
  tab.click("Your record")
  expect rows_in(tab) == ["1 {today} 16 20 5.9 bits"]
  expect saved_in(tab).listed[0].answers == played(11, 6).answers()
}

test "a player who is warned can go back, and continue the game that they'd have given up" {
  tab = start_game(11)
  tab.click("Forward")
  load_game(tab, 12)
  expect is_warned(tab)
  tab.click("Go back")
  continue_at(tab, 2)
}

test "looking at a listed game leaves the unfinished one as it was" {
  tab = open_with(records_at([6, 12]))
  load_game(tab, 14)
  tab.click("Forward")
  tab.reload()
  tab.click("Your record")
  tab.click("Open game 1")
  wait_for_replay()
  expect tab.has_text(css("h2"), "5.9 bits") and not says_practice(tab)
  tab.click("Back")
  expect rows_in(tab).size == 2
  click_slowly(tab, ["Back"])
  continue_at(tab, 2)
}
