import test_tabs { BrowserTab, TestColor, wait }
import ./bed { Bed, spot }
import ./camera { Camera }
import ./clip { Direction }
import ./game { Game, peek }
import ./ledger { Ledger }
import ./motion { Point }
import ./helpers/pixels { colors_at }
import ./helpers/samples { ledge_opening }
import ./helpers/visit { start_game }

with test_tabs

// Grains are all warm colors, and the water and the hills behind them are all cool.
fn expect_to_show(tab: BrowserTab, lens: Camera, still: Bed) {
  for column, grains in still.columns {
    top = motion.center(spot(column, grains.size - 1))
    above = motion.center(spot(column, grains.size))
    if grains.is_empty()
        or above.y > 21.0
        or not (lens.shows(top, 0.5) and lens.shows(above, 0.5)) {
      continue
    }

    colors = colors_at(tab, [lens.pixel(top), lens.pixel(above)])
    expect colors.map(color => color.r > color.b) == [true, false]
  }
}

test "a clip ends on the bed that the take left, or if it's backward on the one that it began with" {
  set_time_limit(120s)
  direction = each(Direction.forward, Direction.backward)
  ledge = ledge_opening(direction)
  clip = peek(Game(ledge))
  tab = start_game(ledge)
  wait(4s)
  last = if direction == :forward { clip.filmed.closing() } else { clip.filmed.opening() }
  expect_to_show(tab, Film(clip).camera, last)
}

test "the last picture of a backward clip is the first of the same clip run forward" {
  set_time_limit(120s)
  grid = List.filled_by(60, i => Point { x: F64(503 + 61 * (i % 10)), y: F64(90 + 150 * (i / 10)) })
  tab = start_game(ledge_opening(:backward))
  first = colors_at(tab, grid)
  wait(4s)
  last = colors_at(tab, grid)
  expect last != first

  tab.click("Forward")
  tab.click("Reverse it")
  tab.type("Frame", "0")
  expect colors_at(tab, grid) == last
}

// Where the soft edges of two trails overlap, the browser's rounding can be off by one.
fn is_near(a: TestColor, b: TestColor) -> Bool {
  [a.r - b.r, a.g - b.g, a.b - b.b].all(difference => difference.abs() <= 1)
}

test "once a clip is called, a fall has an amber trail, and a climb a violet one" {
  set_time_limit(120s)
  ledge = ledge_opening(:forward)
  clip = peek(Game(ledge))
  longest = Ledger(clip).entries.max_by(entry => entry.evidence) else panic("there are hops")
  on_trail = Film(clip).camera.pixel(longest.flight.point(0.5))
  tab = start_game(ledge)
  tab.click("Forward")
  tab.type("Frame", "210")
  expect is_near(colors_at(tab, [on_trail])[0], TestColor { r: 255, g: 196, b: 107 })
  tab.click("Reverse it")
  tab.type("Frame", "210")
  expect is_near(colors_at(tab, [on_trail])[0], TestColor { r: 185, g: 165, b: 255 })
}
