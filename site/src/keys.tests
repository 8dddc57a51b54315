import test_tabs { BrowserTab, css, wait }
import ./helpers/samples { ledge_opening }
import ./helpers/visit { start_game, wait_for_lead_in }

with test_tabs

test "a game can be played from the keyboard" {
  tab = start_game(ledge_opening(:backward))
  wait(1s)
  tab.press("r")
  expect tab.value(css("progress")) == "0"
  tab.press("left")
  expect tab.is_visible("It ran backward, as you said.")
  tab.press("enter")
  wait_for_lead_in()
  tab.press("right")
  tab.press("n")
  expect tab.is_visible("Clip 3 of 20")
}

test "keys can't skip a clip, call it twice, or call it before it has begun" {
  tab = start_game(ledge_opening(:backward))
  tab.press("n")
  expect tab.is_visible("Clip 1 of 20")
  tab.press("right")
  tab.press("left")
  expect tab.is_visible("It ran backward, and you said forward.")
  for key in ["n", "n", "r", "left"] { tab.press(key) }

  expect tab.is_visible("Clip 2 of 20")
  expect tab.texts(css(".scores dd")) == ["0 of 1", "1 of 1"]
}

fn hold_for(tab: BrowserTab, key: Str, time: Duration) {
  for _ in 0..time.ms() / 100 {
    wait(100ms)
    tab.key_repeat(key)
  }
}

test "an arrow that's held from one clip doesn't call the next, until it's pressed again" {
  set_time_limit(120s)
  tab = start_game(11)
  tab.key_down("right")
  tab.press("n")
  hold_for(tab, "right", 5s)
  expect tab.texts(css(".eyebrow")) == ["Clip 2 of 20"]
  expect tab.texts(css(".scores dd"))[0] == "0 of 1"
  tab.key_up("right")
  tab.press("right")
  expect tab.texts(css(".scores dd"))[0] == "1 of 2"
}

test "after a call, a held arrow moves the scrubber" {
  (key, frame) = each(("right", "106"), ("left", "94"))
  tab = start_game(11)
  tab.press(key)
  tab.type("Frame", "100")
  tab.focus("Frame")
  tab.key_down(key)
  hold_for(tab, key, 500ms)
  expect tab.value("Frame") == frame
}
