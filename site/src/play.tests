import test_tabs { css, open_tab, wait }
import ./visit { start_game, wait_for_lead_in }

with test_tabs

test "a right call is praised, and the clip's evidence is shown" {
  clip = Game(7).clip
  tab = start_game(7)
  expect tab.is_visible("Clip 1 of 20")
  tab.click(clip.direction.label)
  expect tab.texts(css(".verdict h2")) == ["Right."]
  facts = tab.texts(css(".facts dd"))
  expect facts[..3] == ["{clip.filmed.evidence()} bits", "Obvious", clip.direction.label]
}

test "a wrong call is told the true direction" {
  truth = Game(8).clip.direction
  tab = start_game(8)
  tab.click(truth.opposite().label)
  expect tab.is_visible("It ran {truth.name}, and you said {truth.opposite().name}.")
  tab.click("Next clip")
  expect tab.is_visible("Clip 2 of 20")
}

test "a clip can't be called until it has begun, so a double click doesn't call the next one" {
  tab = open_tab("/")
  tab.set_frame_rate(10)
  tab.click("Start")
  wait(1s)
  expect tab.is_disabled("Forward") and tab.is_disabled("Backward")
  wait(1s)
  tab.click("Forward")
  tab.double_click("Next clip")
  expect tab.is_visible("Clip 2 of 20") and tab.is_disabled("Forward")
}

test "a clip plays once, and can be watched again" {
  tab = start_game(7)
  wait(4s)
  expect tab.value(css("progress")) == "210"
  tab.click("Watch again")
  expect tab.value(css("progress")) == "0"
  wait(4s)
  expect tab.value(css("progress")) == "210"
  expect tab.is_visible("Clip 1 of 20")
}
