// What the page tests share.
import test_tabs { BrowserTab, open_blank_tab, wait }

// Starts a game on a ledge that's always the same, and waits until its first clip can be called.
pub fn start_game(ledge: Int) -> BrowserTab {
  tab = open_blank_tab()
  tab.set_frame_rate(10)
  tab.set_reduced_motion(true)
  tab.visit("/?ledge={ledge}")
  tab.click("Start")
  wait_for_lead_in()
  tab
}

pub fn wait_for_lead_in() { wait(700ms) }
