import test_tabs { BrowserTab, css }
import ./helpers/samples { records_at }
import ./helpers/visit { open_with }

with test_tabs

fn number_at(tab: BrowserTab, target: Str, attribute: Str) -> F64 {
  tab.attribute(css(target), attribute)?.to_float() else panic("it has a number there")
}

// Reads a height back as bits, on a chart that runs from 1 to 64.
fn bits_at(tab: BrowserTab, target: Str, attribute: Str) -> Text {
  rough(((210.0 - number_at(tab, target, attribute)) / 200.0 * 6.0).exp2())
}

test "the chart has each threshold and its range, oldest first, with the level and the ideal" {
  tab = open_with(records_at([6, 12, 1000]))
  tab.click("Your record")
  expect tab.texts(css(".trend .level")) == ["1", "2", "4", "8", "16", "32", "64"]
  expect tab.texts(css(".trend .tick")) == ["1", "2"] and tab.count(css(".trend circle")) == 2

  games = [1, 2].map(place => ".trend g:nth-child({place} of .one-game)")
  expect number_at(tab, "{games[0]} circle", "cx") < number_at(tab, "{games[1]} circle", "cx")
  expect games.map(game => bits_at(tab, "{game} circle", "cy")) == ["5.9", "13"]
  expect games.map(game => bits_at(tab, "{game} line", "y1")) == ["3.7", "8.0"]
  expect games.map(game => bits_at(tab, "{game} line", "y2")) == ["12", "38"]

  expect tab.texts(css(".trend g text")) == ["1.6", "9.5"]
  expect bits_at(tab, ".trend .ideal line", "y1") == "1.6"
  expect bits_at(tab, ".trend .player line", "y1") == "9.5"
  expect bits_at(tab, ".trend .player rect", "y") == "16"
}

test "there's no chart until a game has found a threshold" {
  tab = open_with(records_at([1000]))
  tab.click("Your record")
  expect tab.is_visible("Open game 1") and tab.count(css(".trend")) == 0
}
