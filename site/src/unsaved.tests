// What a tab does after the browser has failed to save for it.
import test_tabs { BrowserTab, css, wait }
import ./level { records_at }
import ./record_screen { rows_in }
import ./session { says_practice }
import ./visit {
  continue_at, load_game, make_calls, open_with, saved_in, start_game, wait_for_lead_in,
}
import ./welcome { cannot_save, is_warned }

with test_tabs

// This tab lost the first call of a game on ledge 12, and has finished it since another began a
// game on ledge 13. There's room again, and one game was listed before all that.
fn overtaken_tab() -> BrowserTab {
  tab = open_with(records_at([6]))
  load_game(tab, 12)
  tab.set_storage_full(true)
  make_calls(tab, "B")
  tab.set_storage_full(false)
  start_game(13).click("Forward")
  make_calls(tab, "BFBBBBBBBFFBBFFBBFFFB")
  expect tab.is_visible(cannot_save)
  tab
}

fn click_slowly(tab: BrowserTab, targets: [Str]) {
  for target in targets {
    wait(1s)
    tab.click(target)
  }
}

test "a tab that once couldn't save really erases, and keeps another tab's unfinished game" {
  set_time_limit(180s)
  tab = overtaken_tab()
  click_slowly(tab, ["Your record", "Erase my record", "Erase"])
  expect tab.has_text(css("main"), "Your record is empty.")
  tab.reload()
  tab.click("Your record")
  expect tab.has_text(css("main"), "Your record is empty.")
  click_slowly(tab, ["Back"])
  continue_at(tab, 2)
}

test "a tab that once couldn't save keeps its next game, and remembers the ledge of the lost one" {
  set_time_limit(180s)
  tab = overtaken_tab()
  tab.click("Play again")
  wait_for_lead_in()
  expect is_warned(tab)
  tab.click("Forward")
  expect not tab.is_visible(cannot_save)
  expect saved_in(tab).unfinished?.ledge != 13

  tab.reload()
  continue_at(tab, 2)
  load_game(tab, 12)
  expect says_practice(tab)
  tab.reload()
  tab.click("Your record")
  expect rows_in(tab) == ["1 Jan 1, 2027 16 20 5.9 bits"]
}
