import test_tabs { becomes_true, css, open_tab, wait }
import ./game { peek }
import ./helpers/visit { advance_both, call_both, start_game }

with test_tabs

test "a right call is praised, and the clip's evidence is shown" {
  clip = peek(Game(7))
  tab = start_game(7)
  expect tab.is_visible("Clip 1 of 20")
  tab.click(clip.direction.label)
  expect tab.texts(css(".verdict h2")) == ["Right."]
  facts = tab.texts(css(".facts dd"))
  expect facts[..3] == ["{clip.filmed.evidence()} bits", "Obvious", clip.direction.label]
}

test "a wrong call is told the true direction" {
  truth = peek(Game(8)).direction
  tab = start_game(8)
  tab.click(truth.opposite().label)
  expect tab.is_visible("It ran {truth.name}, and you said {truth.opposite().name}.")
  tab.click("Next clip")
  expect tab.is_visible("Clip 2 of 20")
}

test "a clip can't be called until it has begun, so a double click doesn't call the next one" {
  tab = open_tab("/")
  tab.set_frame_rate(10)
  tab.click("Start")
  wait(1s)
  expect tab.is_disabled("Forward") and tab.is_disabled("Backward")
  wait(1s)
  tab.click("Forward")
  tab.double_click("Next clip")
  expect tab.is_visible("Clip 2 of 20") and tab.is_disabled("Forward")
}

test "a clip plays once, and can be watched again" {
  tab = start_game(7)
  wait(4s)
  expect tab.value(css("progress")) == "210"
  tab.click("Watch again")
  expect tab.value(css("progress")) == "0"
  wait(4s)
  expect tab.value(css("progress")) == "210"
  expect tab.is_visible("Clip 1 of 20")
}

test "the next clip plays from its first frame, wherever the last one had got to" {
  tab = start_game(7)
  tab.click("Forward")
  tab.type("Frame", each("100", "210"))
  tab.click("Next clip")
  expect tab.value(css("progress")) == "0"
  expect becomes_true(1s, () => tab.is_enabled("Forward"))
  expect tab.value(css("progress")) == "0"
  wait(4s)
  expect tab.value(css("progress")) == "210"
}

test "the scores and the chart follow the calls" {
  set_time_limit(120s)
  tab = start_game(7)
  var twin = Game(7)
  expect tab.texts(css(".scores dd")) == ["0 of 0", "0 of 0"]
  for is_right in [true, false, true] {
    truth = peek(twin).direction
    call_both(tab, edit twin, if is_right { truth } else { truth.opposite() })
    advance_both(tab, edit twin)
  }

  expect tab.texts(css(".scores dd")) == ["2 of 3", "3 of 3"]
  expect tab.texts(css(".legend li")) == ["Right", "Wrong"]
  expect tab.count(css(".dot")) == 3
  height = 110.0 - 12.5 * F64(twin.answers()[1].bits()).log2()
  expect tab.attribute(css(".dot.outcome-wrong"), "cx") == "49.2"
  expect tab.attribute(css(".dot.outcome-wrong"), "cy") == "{height.round_to(1)}"
}

test "a miss on a clip with no evidence costs nothing, and the clip isn't one of the twenty" {
  set_time_limit(120s)
  tab = start_game(2)
  var twin = Game(2)
  while peek(twin).evidence() != 0 {
    call_both(tab, edit twin, peek(twin).direction)
    advance_both(tab, edit twin)
  }

  (scores, heading) = (tab.texts(css(".scores dd")), tab.texts(css(".eyebrow")))
  call_both(tab, edit twin, peek(twin).direction.opposite())
  expect tab.texts(css(".verdict h2")) == ["Its hops cancel out."]
  expect tab.texts(css(".verdict dd")) == ["0 bits", "No evidence", "Can't say"]
  expect tab.texts(css(".scores dd")) == scores
  tab.click("Next clip")
  expect tab.texts(css(".eyebrow")) == heading
}

test "on a fluke, the ideal observer is wrong too, and its odds are shown" {
  set_time_limit(120s)
  tab = start_game(7)
  var twin = Game(7)
  while peek(twin).filmed.evidence() >= 0 {
    call_both(tab, edit twin, peek(twin).direction)
    advance_both(tab, edit twin)
  }

  (misleading, bits) = (peek(twin).direction.opposite(), -peek(twin).filmed.evidence())
  tab.click(misleading.label)
  expect tab.texts(css(".verdict h2")) == ["A fluke."]
  expect tab.texts(css(".verdict dd"))[2..] == [misleading.label, "Odds: {1 << bits} to 1"]
}

test "a clip waits while its tab is hidden" {
  tab = start_game(7)
  tab.hide()
  wait(1m)
  tab.show()
  wait(200ms)
  expect (tab.value(css("progress")).to_int() else 210) < 60
}
