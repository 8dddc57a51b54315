// What a tab does when another calls a clip, whether or not it hears of that.
import test_tabs { css, wait }
import ./game { Game }
import ./records { Records }
import ./helpers/reading { is_warned, rows_in, says_practice, today }
import ./helpers/samples { new_year, played }
import ./helpers/visit {
  call_through, change_unheard, continue_at, finish_game, is_stopped, load_game, open_quick_tab,
  start_game, wait_for_lead_in, wait_for_replay,
}

with test_tabs

const gone_on = "This game has gone on elsewhere."
const given_up = "This game was given up."

test "a tab takes no calls once its game has gone on elsewhere, or been given up" {
  set_time_limit(180s)
  first = start_game(11)
  first.click("Backward")
  first.click("Next clip")
  second = open_quick_tab()
  second.visit("/")
  continue_at(second, 2)
  expect first.is_enabled("Forward")
  second.click("Forward")
  expect second.is_visible("It ran backward, and you said forward.")
  expect is_stopped(first, gone_on)
  first.click("Go to the first screen")
  wait(1s)
  continue_at(first, 3)
  expect first.texts(css(".scores dd"))[0] == "1 of 2"

  third = start_game(11)
  expect says_practice(third) and is_warned(third)
  first.click("Forward")
  expect first.texts(css(".scores dd"))[0] == "2 of 3" and not says_practice(first)
  expect is_stopped(second, gone_on)
  third.click("Backward")
  expect is_stopped(first, given_up)

  first.reload()
  continue_at(first, 2)
  expect says_practice(first)
}

test "a stopped tab gives the same reason after the other game has ended, and another begun" {
  set_time_limit(180s)
  is_given_up = each(false, true)
  tab = start_game(11)
  var twin = Game(11)
  call_through(tab, edit twin, 1, 6)
  other = open_quick_tab()
  if is_given_up {
    load_game(other, 12)
    _ = finish_game(other, 12, 12)
  } else {
    other.visit("/")
    continue_at(other, 2)
    twin.advance()
    call_through(other, edit twin, 20, 6)
    other.click("See your results")
  }

  reason = if is_given_up { given_up } else { gone_on }
  expect is_stopped(tab, reason)
  load_game(other, 13)
  other.click("Forward")
  expect is_stopped(tab, reason)

  other.reload()
  other.click("Your record")
  expect rows_in(other) == ["1 {today} {if is_given_up { "15 20 13" } else { "16 20 5.9" }} bits"]
  load_game(other, 11)
  expect says_practice(other)
}

fn call_second_clip(edit records: Records) {
  seen = records.unfinished else panic("there's a game")
  expect records.go_on(seen, played(11, 6).answers()[1], new_year)
}

test "a tab that hasn't heard of a call elsewhere can't call that clip again, or see its verdict" {
  tab = start_game(11)
  tab.click("Backward")
  tab.click("Next clip")
  wait_for_lead_in()
  change_unheard(tab, call_second_clip)
  saved = tab.stored(:local, "records")
  if each(false, true) { tab.click("Forward") } else { tab.press("right") }

  expect tab.stored(:local, "records") == saved
  expect tab.count(css(".dot")) == 1 and tab.count(css(".running")) == 0
  expect is_stopped(tab, gone_on)
}

test "a first screen that hasn't heard of a call elsewhere continues after it" {
  tab = start_game(11)
  tab.click("Backward")
  tab.reload()
  change_unheard(tab, call_second_clip)
  tab.click("Continue at clip 2")
  wait_for_replay()
  expect tab.is_visible("Clip 3 of 20")
}

test "a tab that hasn't heard of an unfinished game warns before it gives that up" {
  tab = start_game(12)
  change_unheard(tab, (edit records) => _ = records.begin(11, played(11, 6).answers()[0]))
  tab.press("right")
  expect is_warned(tab) and tab.count(css(".dot")) == 0
  tab.press("right")
  expect tab.count(css(".dot")) == 1
}
