import test_tabs { css, open_blank_tab, wait }
import ./helpers/layout { fits_height }
import ./helpers/visit { load_game, start_game, wait_for_lead_in }

with test_tabs

test "the example in README.md runs as it's shown" {
  tab = start_game(11)
  tab.press("left")
  expect tab.texts(css(".verdict h2")) == ["Right."]
  expect tab.texts(css(".stage figcaption")) == [
    "On balance, the grains climbed 170 steps and drifted 11 hops against the current, which makes 181 bits for backward.",
  ]
  tab.click("Next clip")
  wait_for_lead_in()
  tab.click("Forward")
  expect tab.texts(css(".verdict dd"))[0] == "84 bits"
}

test "random clicks and keys never break the page" {
  set_time_limit(180s)
  tab = start_game(7)
  tab.set_frame_rate(4)
  tab.run_random_steps(60)
  expect tab.is_visible("Forward or Backward")
}

test "the clip and both calls are on the screen together, on a phone or a laptop" {
  (width, height) = each((360, 640), (844, 390), (1280, 600))
  tab = open_blank_tab()
  tab.set_frame_rate(10)
  tab.resize(width, height)
  tab.visit("/")
  expect not tab.overflows_horizontally(css("html"))
  tab.click("Start")
  wait(2s)
  for target in [css("canvas"), "Backward", "Forward"] { expect fits_height(tab, target, height) }

  tab.click("Forward")
  expect not tab.overflows_horizontally(css("html"))
}

test "the mark of practice and the warning of giving up are on the screen too, with both calls" {
  (width, height) = each((360, 640), (844, 390), (1280, 600))
  tab = start_game(7)
  tab.click("Forward")
  tab.resize(width, height)
  load_game(tab, 7)
  for target in [css(".practice"), css(".giving-up"), css("canvas"), "Backward", "Forward"] {
    expect fits_height(tab, target, height)
  }
}

test "the notice that nothing can be saved is on the screen too, and pushes neither call off it" {
  (width, height) = each((360, 640), (844, 390), (1280, 600))
  tab = start_game(7)
  tab.click("Forward")
  tab.resize(width, height)
  load_game(tab, 7)
  tab.set_storage_full(true)
  tab.press("right")
  tab.press("n")
  for target in [css(".unsaved"), css(".practice"), css("canvas"), "Backward", "Forward"] {
    expect fits_height(tab, target, height)
  }
}
