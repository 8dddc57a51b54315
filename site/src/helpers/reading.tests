// Reads back what the page says.
import test_tabs { BrowserTab, css }

pub fn says_practice(tab: BrowserTab) -> Bool { tab.screen().lower_ascii().contains("practice") }

// The lines that give the level, and then the best.
pub fn standing_in(tab: BrowserTab) -> List<Text> { tab.texts(css(".standing p")) }

pub const no_level = "None yet. It comes from games that find your threshold."

pub fn rows_in(tab: BrowserTab) -> List<Text> { tab.texts(css(".games tbody tr")) }

// A test's clock starts on this day.
pub const today = "Mar 1, 2027"

pub fn offers_continue(tab: BrowserTab) -> Bool { tab.screen().contains("Continue") }

pub fn is_warned(tab: BrowserTab) -> Bool {
  tab.has_text(css(".turn"), "Calling this clip gives up your unfinished game for good.")
}

pub const cannot_save = "This browser can't save. Nothing new will be kept."

pub fn frame_on(tab: BrowserTab) -> Int {
  tab.value(css("progress")).to_int() else panic("it's a number")
}
