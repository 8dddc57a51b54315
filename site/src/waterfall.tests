import test_tabs { open_blank_tab, open_tab, wait }

with test_tabs

test "the waterfall can be wound back, and runs forward again from its start" {
  set_time_limit(120s)
  tab = open_tab("/")
  tab.set_frame_rate(10)
  expect tab.attribute("Forward", "aria-pressed") == "true"
  tab.click("Backward")
  wait(24s)
  expect tab.attribute("Backward", "aria-pressed") == "true"
  wait(2s)
  expect tab.attribute("Forward", "aria-pressed") == "true"
}

test "the waterfall starts paused for someone who asks for less motion" {
  tab = open_blank_tab()
  tab.set_reduced_motion(true)
  tab.visit("/")
  expect tab.attribute("Pause", "aria-pressed") == "true"
}
