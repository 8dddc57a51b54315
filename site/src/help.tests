import test_tabs { css }
import ./helpers/samples { records_at }
import ./helpers/visit { open_with, start_game }

with test_tabs

test "the help says what the ideal observer goes by" {
  tab = start_game(11)
  tab.click("How it works")
  expect tab.has_text(css("dialog"), "The ideal observer goes by the hops alone.")
}

test "the help mentions the streaks" {
  tab = start_game(11)
  tab.click("How it works")
  expect tab.has_text(css("dialog"), "A grain in the air has a streak, which shows its path")
}

test "the help explains the level" {
  tab = open_with(records_at([]))
  tab.click("How it works")
  expect tab.has_text(
    css("dialog"),
    "all the calls of your latest five games that found a threshold",
  )
  expect tab.has_text(css("dialog"), "A game's warm-up counts toward neither figure.")
}

test "the arrows don't call a clip while the help is open, and do once it's closed" {
  tab = start_game(7)
  tab.click("How it works")
  expect tab.has_text(css("dialog"), "Call it backward")
  tab.press("left")
  tab.press("escape")
  expect tab.is_visible("Clip 1 of 20")
  tab.press("left")
  expect tab.count(css(".verdict")) == 1
}
