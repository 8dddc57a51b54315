import test_tabs { BrowserTab, css }
import ./helpers/layout { is_inside, scroll_list, window_box }
import ./helpers/visit { finish_game, load_game, open_quick_tab, start_game }

with test_tabs

fn is_in_view(tab: BrowserTab, cells: Str, width: Int, height: Int) -> Bool {
  window = window_box(width, height)
  list = tab.bounding_box(css(".history"))
  tab.bounding_boxes(cells).all(cell => is_inside(cell, list) and is_inside(cell, window))
}

test "on an upright phone, a row far down the list is all in view, and so are the headings" {
  set_time_limit(180s)
  tab = start_game(11)
  _ = finish_game(tab, 11, 6)
  tab.resize(390, 800)
  scroll_list(tab, css(".history"), 400.0)
  row = `.history tr:has([aria-label="Watch clip 12"])`
  expect tab.texts(css(row)) == ["12 10 Right Forward Forward"]
  expect is_in_view(tab, css("{row} td"), 390, 800)
  expect is_in_view(tab, css(".history th"), 390, 800)
}

test "at any size, the list shows all of every column, and its headings stay in view" {
  set_time_limit(300s)
  tab = open_quick_tab()
  if each(false, true) { tab.add_touch_screen() }
  load_game(tab, 11)
  _ = finish_game(tab, 11, 6)
  sizes = [(320, 568), (360, 640), (390, 800), (600, 900), (844, 390), (900, 700), (1280, 800)]
  for (width, height) in sizes {
    tab.resize(width, height)
    for pixels in [400.0, 2000.0, -2000.0] {
      scroll_list(tab, css(".history"), pixels)
      expect is_in_view(tab, css(".history th"), width, height)
      expect not tab.overflows_horizontally(css(".history, .history td, .history th button"))
    }
  }
}
