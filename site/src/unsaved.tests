// What a tab does when the browser fails to save for it, and afterward.
import test_tabs { BrowserTab, css, wait }
import ./game { Game }
import ./helpers/layout { fits_height }
import ./helpers/reading { cannot_save, is_warned, offers_continue, rows_in, says_practice }
import ./helpers/samples { add_game, new_year, played, records_at }
import ./helpers/visit {
  advance_both, call_through, change_unheard, click_slowly, continue_at, is_stopped, load_game,
  make_calls, open_quick_tab, open_with, saved_in, start_game, wait_for_lead_in,
}

with test_tabs

test "a browser that can't save says so, and a whole game can still be played" {
  set_time_limit(180s)
  tab = open_with(records_at([6]))
  load_game(tab, 12)
  var twin = Game(12)
  if each(false, true) {
    call_through(tab, edit twin, 3, 12)
    advance_both(tab, edit twin)
  }

  expect not tab.is_visible(cannot_save)
  tab.set_storage_full(true)
  call_through(tab, edit twin, 4, 12)
  expect tab.is_visible(cannot_save)
  advance_both(tab, edit twin)
  call_through(tab, edit twin, 20, 12)
  tab.click("See your results")
  expect tab.has_text(css("h2"), "13 bits") and tab.is_visible(cannot_save)

  tab.reload()
  expect not offers_continue(tab)
  expect tab.texts(css(".best")) == ["Your best, after 1 game, is 5.9 bits."]
}

test "a clip whose call couldn't be saved isn't called again, and saving later keeps the game" {
  set_time_limit(120s)
  tab = start_game(11)
  tab.click("Backward")
  tab.click("Next clip")
  other = open_quick_tab()
  other.visit("/")
  continue_at(other, 2)

  tab.set_storage_full(true)
  tab.click("Forward")
  expect tab.count(css(".verdict")) == 1
  expect is_stopped(other, "This game can't go on here.")
  other.reload()
  expect not offers_continue(other)

  tab.set_storage_full(false)
  tab.click("Next clip")
  wait_for_lead_in()
  tab.click("Forward")
  expect not tab.is_visible(cannot_save)
  continue_at(other, 4)
  expect other.texts(css(".scores dd"))[0] == "2 of 3"
}

test "a tab that can't save plays on without harming a game that another has saved since" {
  set_time_limit(120s)
  tab = start_game(11)
  tab.set_storage_full(true)
  tab.click("Backward")
  tab.set_storage_full(false)
  other = start_game(12)
  other.click("Forward")

  tab.click("Next clip")
  wait_for_lead_in()
  tab.click("Forward")
  expect tab.count(css(".dot")) == 2 and tab.is_visible(cannot_save)
  other.reload()
  continue_at(other, 2)
}

test "once erasing has made room, the page stops saying that it can't save" {
  set_time_limit(180s)
  tab = open_with(records_at([6]))
  load_game(tab, 12)
  tab.set_storage_full(true)
  var twin = Game(12)
  call_through(tab, edit twin, 20, 12)
  tab.set_storage_full(false)
  for step in ["See your results", "Your record", "Erase my record", "Erase"] {
    expect tab.is_visible(cannot_save)
    click_slowly(tab, [step])
  }

  expect not tab.is_visible(cannot_save)
  load_game(tab, 12)
  expect says_practice(tab)
}

// This tab lost the first call of a game on ledge 12, and has finished it since another began a
// game on ledge 13. There's room again, and one game was listed before all that.
fn overtaken_tab() -> BrowserTab {
  tab = open_with(records_at([6]))
  load_game(tab, 12)
  tab.set_storage_full(true)
  make_calls(tab, "B")
  tab.set_storage_full(false)
  start_game(13).click("Forward")
  make_calls(tab, "BFBBBBBBBFFBBFFBBFFFB")
  expect tab.is_visible(cannot_save)
  tab
}

test "a tab that once couldn't save really erases, and keeps another tab's unfinished game" {
  set_time_limit(180s)
  tab = overtaken_tab()
  click_slowly(tab, ["Your record", "Erase my record", "Erase"])
  expect tab.has_text(css("main"), "Your record is empty.")
  tab.reload()
  tab.click("Your record")
  expect tab.has_text(css("main"), "Your record is empty.")
  click_slowly(tab, ["Back"])
  continue_at(tab, 2)
}

test "a tab that once couldn't save keeps its next game, and remembers the ledge of the lost one" {
  set_time_limit(180s)
  tab = overtaken_tab()
  tab.click("Play again")
  wait_for_lead_in()
  expect is_warned(tab)
  tab.click("Forward")
  expect not tab.is_visible(cannot_save)
  expect saved_in(tab).unfinished?.ledge != 13

  tab.reload()
  continue_at(tab, 2)
  load_game(tab, 12)
  expect says_practice(tab)
  tab.reload()
  tab.click("Your record")
  expect rows_in(tab) == ["1 Jan 1, 2027 16 20 5.9 bits"]
}

// What another tab does once there's room. The tab that lost a call doesn't hear of `finishes`.
type Meanwhile = nothing | begins | erases | finishes

// This tab continued a game on ledge 12, lost its last call but one, and then finished it. One game
// was listed before that, and `meanwhile` came just before the last call or, if unheard, just
// after.
fn tab_that_lost_a_call(meanwhile: Meanwhile) -> BrowserTab {
  var records = records_at([6])
  answers = played(12, 12).answers()
  var seen = records.begin(12, answers[0])
  for answer in answers[1..answers.size - 2] {
    expect records.go_on(seen, answer, new_year)
    seen = seen.after(answer)
  }

  tab = open_with(records)
  tab.store(:local, "records-seal", "true")
  continue_at(tab, 19)
  tab.set_storage_full(true)
  make_calls(tab, "F")
  tab.set_storage_full(meanwhile == :nothing or meanwhile == :finishes)
  if meanwhile == :begins { start_game(13).click("Forward") }
  if meanwhile == :erases {
    other = open_with(records)
    click_slowly(other, ["Your record", "Erase my record", "Erase"])
  }

  make_calls(tab, "F")
  expect tab.is_visible("Play again") and tab.is_visible(cannot_save)
  tab.set_storage_full(false)
  if meanwhile == :finishes {
    change_unheard(tab, (edit saved) => add_game(edit saved, 13, 20))
  }

  tab
}

const cannot_erase = "This browser couldn't erase your record."

test "whatever other tabs have done, the record is shown as erased just when it is" {
  set_time_limit(180s)
  meanwhile = each(Meanwhile.nothing, Meanwhile.begins, Meanwhile.finishes)
  tab = tab_that_lost_a_call(meanwhile)
  click_slowly(tab, ["Your record"])

  // Room is made before the first try, or only after.
  for left in reverse 0..each(1, 2) {
    is_full = left > 0
    tab.set_storage_full(is_full)
    click_slowly(tab, ["Erase my record", "Erase"])
    expect saved_in(tab).listed.is_empty() == not is_full
    expect rows_in(tab).is_empty() == not is_full
    expect tab.is_visible(cannot_erase) == is_full and tab.is_visible(cannot_save) == is_full
  }

  // The game that lost a call is never offered, and another tab's still is.
  tab.reload()
  expect offers_continue(tab) == (meanwhile == :begins)
  if meanwhile == :begins { continue_at(tab, 2) }
}

test "whatever other tabs have done, the next game is kept once there's room, and undoes nothing" {
  set_time_limit(180s)
  meanwhile = each(Meanwhile.all)
  tab = tab_that_lost_a_call(meanwhile)
  tab.click("Play again")
  wait_for_lead_in()
  expect is_warned(tab) == (meanwhile == :begins)

  // Room is made before its first call, or only after.
  calls = each(1, 2)
  for left in reverse 0..calls {
    tab.set_storage_full(left > 0)
    make_calls(tab, "F")
    expect tab.is_visible(cannot_save) == (left > 0)
  }

  // The game that lost a call is saved too, unless another tab saved first.
  expected: List<Int> = match meanwhile {
    :nothing => [11, 12]
    :begins => [11]
    :erases => []
    :finishes => [11, 13]
  }

  expect saved_in(tab).listed.map(game => game.ledge) == expected
  tab.reload()
  continue_at(tab, calls + 1)
}

test "a record that couldn't be erased is still shown, and no later save erases it" {
  set_time_limit(120s)
  tab = open_with(records_at([6]))
  tab.resize(375, 553)
  tab.set_storage_full(true)
  click_slowly(tab, ["Your record", "Erase my record", "Erase"])
  expect rows_in(tab).size == 1
  expect fits_height(tab, css("p", text: cannot_erase), 553)

  tab.set_storage_full(false)
  click_slowly(tab, ["Back", "Start", "Forward"])
  expect saved_in(tab).listed.size == 1 and not tab.is_visible(cannot_save)
}

test "the line about a failed erasure goes once the record is left, and the one about saving stays" {
  set_time_limit(120s)
  tab = open_with(records_at([6]))
  tab.set_storage_full(true)
  click_slowly(tab, ["Your record", "Erase my record", "Erase"])
  expect tab.is_visible(cannot_erase)
  click_slowly(tab, ["Back", "Your record"])
  expect not tab.is_visible(cannot_erase) and tab.is_visible(cannot_save)
  expect rows_in(tab) == ["1 Jan 1, 2027 16 20 5.9 bits"]
}

test "a tab that loses a call of another's game, after one of its own, stops that game too" {
  set_time_limit(120s)
  tab = tab_that_lost_a_call(:begins)
  click_slowly(tab, ["Play again", "Go back"])
  wait(1s)
  continue_at(tab, 2)
  tab.set_storage_full(true)
  tab.click("Forward")
  expect tab.count(css(".verdict")) == 1
  tab.reload()
  expect not offers_continue(tab)
}
