// The unfinished game, which the first screen offers to continue.
import test_tabs { BrowserTab, css, wait }
import ./game { Game }
import ./records { Records }
import ./helpers/reading { cannot_save, is_warned, offers_continue, rows_in, says_practice, today }
import ./helpers/samples { new_year, played, records_at }
import ./helpers/visit {
  advance_both, call_both, call_through, change_unheard, click_slowly, continue_at, finish_game,
  load_game, open_quick_tab, open_with, saved_in, start_game, wait_for_lead_in, wait_for_replay,
}

with test_tabs

// Whether the tab gives this reason, and has no button or key that makes a call or goes on.
fn is_stopped(tab: BrowserTab, reason: Str) -> Bool {
  before = (tab.stored(:local, "records"), tab.count(css(".dot")))
  for key in ["left", "right", "n", "right"] {
    tab.press(key)
    wait_for_lead_in()
  }

  (tab.stored(:local, "records"), tab.count(css(".dot"))) == before
    and tab.texts(css(".turn h2")) == [reason]
    and tab.texts(css(".turn button")) == ["Go to the first screen"]
}

const gone_on = "This game has gone on elsewhere."
const given_up = "This game was given up."

test "a game is kept from its first call, even if its tab is closed" {
  tab = start_game(11)
  tab.reload()
  expect tab.is_visible("Start") and not offers_continue(tab)
  load_game(tab, 11)
  expect not is_warned(tab)
  tab.click("Forward")
  tab.close()

  later = open_quick_tab()
  later.visit("/")
  expect later.is_visible("Start")
  continue_at(later, 2)
  expect not is_warned(later) and not says_practice(later)
}

test "a continued game goes on from the first clip that's still to call, and ends as it would have" {
  set_time_limit(180s)
  tab = start_game(11)
  var twin = Game(11)
  call_through(tab, edit twin, 14, 6)
  tab.reload()
  continue_at(tab, 15)
  expect tab.texts(css(".scores dd"))[0] == "11 of 14" and not says_practice(tab)
  twin.advance()
  call_both(tab, edit twin, :backward)
  expect tab.is_visible("It ran forward. The ideal observer can't say, so this one doesn't count.")

  tab.reload()
  tab.visit("/?ledge=12")
  continue_at(tab, 15)
  twin.advance()
  call_through(tab, edit twin, 15, 6)
  expect tab.texts(css(".verdict dd"))[0] == "12 bits"
  tab.reload()
  continue_at(tab, 16)
  twin.advance()
  call_through(tab, edit twin, 20, 6)
  expect tab.is_visible("See your results")

  tab.reload()
  expect tab.is_visible("Start") and not offers_continue(tab)
  tab.click("Your record")
  expect rows_in(tab) == ["1 {today} 16 20 5.9 bits"]
  expect saved_in(tab).listed[0].answers == played(11, 6).answers()
}

test "a player who is warned can go back, and continue the game that they'd have given up" {
  tab = start_game(11)
  tab.click("Forward")
  load_game(tab, 12)
  expect is_warned(tab)
  tab.click("Go back")
  continue_at(tab, 2)
}

test "looking at a listed game leaves the unfinished one as it was" {
  tab = open_with(records_at([6, 12]))
  load_game(tab, 14)
  tab.click("Forward")
  tab.reload()
  tab.click("Your record")
  tab.click("Open game 1")
  wait_for_replay()
  expect tab.has_text(css("h2"), "5.9 bits") and not says_practice(tab)
  tab.click("Back")
  expect rows_in(tab).size == 2
  click_slowly(tab, ["Back"])
  continue_at(tab, 2)
}

test "a tab takes no calls once its game has gone on elsewhere, or been given up" {
  set_time_limit(180s)
  first = start_game(11)
  first.click("Backward")
  first.click("Next clip")
  second = open_quick_tab()
  second.visit("/")
  continue_at(second, 2)
  expect first.is_enabled("Forward")
  second.click("Forward")
  expect second.is_visible("It ran backward, and you said forward.")
  expect is_stopped(first, gone_on)
  first.click("Go to the first screen")
  wait(1s)
  continue_at(first, 3)
  expect first.texts(css(".scores dd"))[0] == "1 of 2"

  third = start_game(11)
  expect says_practice(third) and is_warned(third)
  first.click("Forward")
  expect first.texts(css(".scores dd"))[0] == "2 of 3" and not says_practice(first)
  expect is_stopped(second, gone_on)
  third.click("Backward")
  expect is_stopped(first, given_up)

  first.reload()
  continue_at(first, 2)
  expect says_practice(first)
}

test "a stopped tab gives the same reason after the other game has ended, and another begun" {
  set_time_limit(180s)
  is_given_up = each(false, true)
  tab = start_game(11)
  var twin = Game(11)
  call_through(tab, edit twin, 1, 6)
  other = open_quick_tab()
  if is_given_up {
    load_game(other, 12)
    _ = finish_game(other, 12, 12)
  } else {
    other.visit("/")
    continue_at(other, 2)
    twin.advance()
    call_through(other, edit twin, 20, 6)
    other.click("See your results")
  }

  reason = if is_given_up { given_up } else { gone_on }
  expect is_stopped(tab, reason)
  load_game(other, 13)
  other.click("Forward")
  expect is_stopped(tab, reason)

  other.reload()
  other.click("Your record")
  expect rows_in(other) == ["1 {today} {if is_given_up { "15 20 13" } else { "16 20 5.9" }} bits"]
  load_game(other, 11)
  expect says_practice(other)
}

fn call_second_clip(edit records: Records) {
  seen = records.unfinished else panic("there's a game")
  expect records.go_on(seen, played(11, 6).answers()[1], new_year)
}

test "a tab that hasn't heard of a call elsewhere can't call that clip again, or see its verdict" {
  tab = start_game(11)
  tab.click("Backward")
  tab.click("Next clip")
  wait_for_lead_in()
  change_unheard(tab, call_second_clip)
  saved = tab.stored(:local, "records")
  if each(false, true) { tab.click("Forward") } else { tab.press("right") }

  expect tab.stored(:local, "records") == saved
  expect tab.count(css(".dot")) == 1 and tab.count(css(".running")) == 0
  expect is_stopped(tab, gone_on)
}

test "a first screen that hasn't heard of a call elsewhere continues after it" {
  tab = start_game(11)
  tab.click("Backward")
  tab.reload()
  change_unheard(tab, call_second_clip)
  tab.click("Continue at clip 2")
  wait_for_replay()
  expect tab.is_visible("Clip 3 of 20")
}

test "a tab that hasn't heard of an unfinished game warns before it gives that up" {
  tab = start_game(12)
  change_unheard(tab, (edit records) => _ = records.begin(11, played(11, 6).answers()[0]))
  tab.press("right")
  expect is_warned(tab) and tab.count(css(".dot")) == 0
  tab.press("right")
  expect tab.count(css(".dot")) == 1
}

test "a browser that can't save says so, and a whole game can still be played" {
  set_time_limit(180s)
  tab = open_with(records_at([6]))
  load_game(tab, 12)
  var twin = Game(12)
  if each(false, true) {
    call_through(tab, edit twin, 3, 12)
    advance_both(tab, edit twin)
  }

  expect not tab.is_visible(cannot_save)
  tab.set_storage_full(true)
  call_through(tab, edit twin, 4, 12)
  expect tab.is_visible(cannot_save)
  advance_both(tab, edit twin)
  call_through(tab, edit twin, 20, 12)
  tab.click("See your results")
  expect tab.has_text(css("h2"), "13 bits") and tab.is_visible(cannot_save)

  tab.reload()
  expect not offers_continue(tab)
  expect tab.texts(css(".best")) == ["Your best, after 1 game, is 5.9 bits."]
}

test "a clip whose call couldn't be saved isn't called again, and saving later keeps the game" {
  set_time_limit(120s)
  tab = start_game(11)
  tab.click("Backward")
  tab.click("Next clip")
  other = open_quick_tab()
  other.visit("/")
  continue_at(other, 2)

  tab.set_storage_full(true)
  tab.click("Forward")
  expect tab.count(css(".verdict")) == 1
  expect is_stopped(other, "This game can't go on here.")
  other.reload()
  expect not offers_continue(other)

  tab.set_storage_full(false)
  tab.click("Next clip")
  wait_for_lead_in()
  tab.click("Forward")
  expect not tab.is_visible(cannot_save)
  continue_at(other, 4)
  expect other.texts(css(".scores dd"))[0] == "2 of 3"
}

test "a tab that can't save plays on without harming a game that another has saved since" {
  set_time_limit(120s)
  tab = start_game(11)
  tab.set_storage_full(true)
  tab.click("Backward")
  tab.set_storage_full(false)
  other = start_game(12)
  other.click("Forward")

  tab.click("Next clip")
  wait_for_lead_in()
  tab.click("Forward")
  expect tab.count(css(".dot")) == 2 and tab.is_visible(cannot_save)
  other.reload()
  continue_at(other, 2)
}

test "once erasing has made room, the page stops saying that it can't save" {
  set_time_limit(180s)
  tab = open_with(records_at([6]))
  load_game(tab, 12)
  tab.set_storage_full(true)
  var twin = Game(12)
  call_through(tab, edit twin, 20, 12)
  tab.set_storage_full(false)
  for step in ["See your results", "Your record", "Erase my record", "Erase"] {
    expect tab.is_visible(cannot_save)
    click_slowly(tab, [step])
  }

  expect not tab.is_visible(cannot_save)
  load_game(tab, 12)
  expect says_practice(tab)
}
