import test_tabs { BrowserTab, css, role }
import ./helpers/layout { is_inside, scroll_list, window_box }
import ./helpers/visit { finish_game, load_game, open_quick_tab, start_game, wait_for_lead_in }

with test_tabs

fn is_in_view(tab: BrowserTab, cells: Str, width: Int, height: Int) -> Bool {
  window = window_box(width, height)
  list = tab.bounding_box(css(".history"))
  tab.bounding_boxes(cells).all(cell => is_inside(cell, list) and is_inside(cell, window))
}

test "on an upright phone, a row far down the list is all in view, and so are the headings" {
  set_time_limit(180s)
  tab = start_game(11)
  _ = finish_game(tab, 11, 6)
  tab.resize(390, 800)
  scroll_list(tab, css(".history"), 400.0)
  row = `.history tr:has([aria-label="Watch clip 12"])`
  expect tab.texts(css(row)) == ["12 10 Right Forward Forward"]
  expect is_in_view(tab, css("{row} td"), 390, 800)
  expect is_in_view(tab, css(".history th"), 390, 800)
}

test "at any size, the list shows all of every column, and its headings stay in view" {
  set_time_limit(300s)
  tab = open_quick_tab()
  if each(false, true) { tab.add_touch_screen() }
  load_game(tab, 11)
  _ = finish_game(tab, 11, 6)
  sizes = [(320, 568), (360, 640), (390, 800), (600, 900), (844, 390), (900, 700), (1280, 800)]
  for (width, height) in sizes {
    tab.resize(width, height)
    for pixels in [400.0, 2000.0, -2000.0] {
      scroll_list(tab, css(".history"), pixels)
      expect is_in_view(tab, css(".history th"), width, height)
      expect not tab.overflows_horizontally(css(".history, .history td, .history th button"))
    }
  }
}

test "every clip is listed, and can be watched again after the list is sorted" {
  set_time_limit(180s)
  tab = start_game(2)
  twin = finish_game(tab, 2, 1)
  (first, second) = (twin.rounds[0].clip, twin.rounds[1].clip)
  way = first.direction.label
  rows = tab.texts(css(".history tbody tr"))
  expect rows[0] == "1 {first.filmed.evidence()} Right {way} {way}"
  expect rows.any(row => row.contains(" 0 Not counted "))
  expect rows.any(row => row.contains(" Fluke "))
  expect rows.size == twin.rounds.size
  expect rows[rows.size - 1].starts_with("20 ")
  var number = 1
  for i, round in twin.rounds {
    (bits, truth) = (round.clip.filmed.evidence(), round.clip.direction.label)
    result = if bits > 0 { "Right" } else if bits < 0 { "Fluke" } else { "Not counted" }
    expect rows[i] == "{number} {bits.abs()} {result} {truth} {round.answer.call.label}"
    if bits != 0 { number += 1 }
  }

  tab.click("Watch clip 1")
  tab.click("Reverse it")
  tab.click("Close")
  tab.click(role(:button, "Bits"))
  tab.click(role(:button, "Bits"))
  tab.click("Watch clip 2")
  expect tab.is_visible("Running {second.direction.name}")
  expect tab.has_text(css("dialog"), "which makes {second.filmed.evidence()} bits")
  tab.press("escape")
  expect tab.count(css("dialog")) == 0
}

test "each clip is listed and watched again under the number that it was played under" {
  set_time_limit(180s)
  tab = start_game(each(2, 8))
  var headings = List<Text>()
  loop {
    headings.extend(tab.texts(css(".eyebrow")))
    tab.click("Forward")
    if tab.is_visible("See your results") { break }
    tab.click("Next clip")
    wait_for_lead_in()
  }

  tab.click("See your results")
  rows = tab.texts(css(".history tbody tr")).map(row => row.split(' ').list().map(it => "{it}"))
  expect rows.any(row => row[1] == "0")
  expect rows.map(row => "Clip {row[0]} of 20") == headings
  for row in rows {
    tab.click(if row[1] == "0" { "Watch blank clip {row[0]}" } else { "Watch clip {row[0]}" })
    expect tab.texts(css("dialog h2")) == ["Clip {row[0]}"]
    expect tab.has_text(
      css("dialog"),
      if row[1] == "0" { "no evidence" } else { "makes {row[1]} bit" },
    )
    tab.click("Close")
  }
}
