// What earlier versions of the page saved still opens.
import test_tabs { css }
import ./helpers/reading { rows_in, today }
import ./helpers/visit { click_slowly, continue_at, finish_game, load_game, open_quick_tab }

with test_tabs

// The page saved just this text in January 2027, after the usual game and two calls on ledge 12.
const january_records: [u8] = embed "golden/records.json"

test "a saved list and a saved game open, and the game goes on" {
  tab = open_quick_tab()
  tab.store(:local, "records", january_records.utf8_lossy())
  tab.store(:local, "records-seal", "true")
  tab.visit("/")
  tab.click("Your record")
  expect rows_in(tab) == ["1 {today} 16 20 5.9 bits"]
  click_slowly(tab, ["Back"])
  continue_at(tab, 3)
  expect tab.texts(css(".scores dd"))[0] == "0 of 2"
}

test "a record from before ledges were remembered is kept, and added to" {
  set_time_limit(180s)
  tab = open_quick_tab()
  tab.store(:local, "records", `{"games":3,"best":4.0}`)
  tab.visit("/")
  expect tab.texts(css(".best")) == ["Your best, after 3 games, is 4.0 bits."]
  load_game(tab, 11)
  _ = finish_game(tab, 11, 6)
  expect tab.texts(css(".best")) == ["Your best, after 4 games, is 4.0 bits."]
}
