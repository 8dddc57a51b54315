// Which presses count, whatever they're made with.
import json
import test_tabs { BoundingBox, BrowserTab, becomes_true, css, wait }
import ./clip { Direction }
import ./records { Records, hundred_games }
import ./helpers/layout { fits_height }
import ./helpers/samples { records_at }
import ./helpers/visit {
  call_every_clip, click_slowly, open_with, saved_in, start_game, wait_for_lead_in,
}

with test_tabs

type Tool = arrow | mouse | finger

data Spot { x: F64, y: F64 }

// A point in the window, given as shares of the way across a control and down it.
fn spot_on(tab: BrowserTab, target: Str, across: F64 = 0.5, down: F64 = 0.5) -> Spot {
  box = tab.bounding_box(target)
  Spot { x: box.x + across * box.width, y: box.y + down * box.height }
}

fn arrow_for(way: Direction) -> Str {
  if way == :forward { "right" } else { "left" }
}

// This presses whatever is at the spot, as a person does.
fn put_down(tab: BrowserTab, tool: Tool, way: Direction, spot: Spot) {
  top = css(if tab.count(css("dialog")) > 0 { "dialog" } else { "html" })
  page = tab.bounding_box(top)
  match tool {
    :arrow => tab.key_down(arrow_for(way))
    :mouse => {
      tab.point_at(top, spot.x - page.x, spot.y - page.y)
      tab.pointer_down()
    }
    :finger => tab.finger_down(top, spot.x - page.x, spot.y - page.y)
  }
}

fn lift(tab: BrowserTab, tool: Tool, way: Direction) {
  match tool {
    :arrow => tab.key_up(arrow_for(way))
    :mouse => tab.pointer_up()
    :finger => tab.finger_up()
  }
}

test "a press that's made before a clip begins never calls it, and one that's made after does" {
  set_time_limit(120s)
  (tool, way) = (each(Tool.arrow, Tool.mouse, Tool.finger), each(Direction.all))
  tab = start_game(11)
  spot = spot_on(tab, way.label)
  tab.press("left")

  // The press is made during the last clip's verdict, or else this far into the lead-in.
  delays: List<Duration?> = [none, 0ms, 400ms]
  for i, delay in delays {
    if delay is none { put_down(tab, tool, way, spot) }
    tab.press("n")
    if delay is some(time) {
      wait(time)
      put_down(tab, tool, way, spot)
    }

    expect tab.is_disabled(way.label) and becomes_true(1s, () => tab.is_enabled(way.label))
    if tool == :arrow { tab.key_repeat(arrow_for(way)) }
    lift(tab, tool, way)
    expect tab.count(css(".dot")) == i + 1

    put_down(tab, tool, way, spot)
    lift(tab, tool, way)
    expect tab.count(css(".dot")) == i + 2
  }
}

test "a call's button can be pressed from the keyboard, with no pointer going down" {
  tab = start_game(11)
  tab.press_in("Forward", each("enter", "space"))
  expect tab.is_visible("It ran backward, and you said forward.")
}

fn press_once(tab: BrowserTab, tool: Tool, spot: Spot) {
  put_down(tab, tool, :forward, spot)
  lift(tab, tool, :forward)
}

// Presses at one spot, and then 150 ms later at another.
fn press_twice(tab: BrowserTab, tool: Tool, first: Spot, second: Spot) {
  press_once(tab, tool, first)
  wait(150ms)
  press_once(tab, tool, second)
}

// Stet itself drops a second tap that lands on just the same spot, but a thumb isn't so exact.
test "on a phone held sideways, a double tap on the bottom of a call leaves its verdict showing" {
  set_time_limit(120s)
  (call, verdict) = each(
    ("Forward", "It ran backward, and you said forward."),
    ("Backward", "It ran backward, as you said."),
  )
  slip = each(0.0, 30.0)
  tab = start_game(11)
  tab.resize(844, 390)
  bottom = spot_on(tab, call, down: 1.0)
  first = Spot { ..bottom, y: bottom.y - 15.0 }
  press_twice(tab, :finger, first, Spot { ..first, x: first.x + slip })
  expect tab.is_visible(verdict)
  wait(1s)
  tab.tap("Next clip")
  expect tab.is_visible("Clip 2 of 20")
}

// The second press slips down the button, toward where Next clip appears.
test "at any size, a double tap or a double click on either call leaves its verdict showing" {
  set_time_limit(120s)
  (width, height) = each((320, 568), (390, 800), (667, 375), (844, 390), (1024, 500), (1280, 800))
  tab = start_game(11)
  tab.resize(width, height)
  for tool in [Tool.mouse, Tool.finger] {
    for way in Direction.all {
      first = spot_on(tab, way.label, across: 0.3, down: 0.6)
      press_twice(tab, tool, first, spot_on(tab, way.label, across: 0.6, down: 0.95))
      expect tab.count(css(".verdict")) == 1

      // On a short upright phone, all but the headline may need a scroll.
      expect fits_height(tab, css(if width == 320 { ".verdict h2" } else { ".verdict" }), height)
      tab.press("n")
      wait_for_lead_in()
    }
  }
}

test "N and Enter go on at once after a call is tapped" {
  tab = start_game(11)
  tab.resize(844, 390)
  tab.tap("Forward")
  tab.press(each("n", "enter"))
  expect tab.is_visible("Clip 2 of 20")
}

test "a double tap on See your results leaves them showing, though it slips onto Play again" {
  set_time_limit(180s)
  tab = start_game(11)
  _ = call_every_clip(tab, 11, 6)
  tab.resize(360, 800)
  wait(1s)
  first = spot_on(tab, "See your results", across: 0.05)
  second = Spot { ..first, x: first.x - 95.0 }
  press_twice(tab, :finger, first, second)
  expect tab.count(css(".finding")) == 1

  wait(1s)
  press_once(tab, :finger, second)
  expect tab.is_visible("Clip 1 of 20")
}

test "a double tap on a listed game's Back stops at the record, though it slips onto that Back" {
  set_time_limit(120s)
  tab = open_with(records_at([6]))
  tab.resize(390, 800)
  click_slowly(tab, ["Your record", "Open game 1"])
  wait(1s)
  first = spot_on(tab, "Back")
  second = Spot { ..first, x: first.x + 30.0 }
  press_once(tab, :finger, first)
  wait(200ms)
  press_once(tab, :finger, second)
  expect tab.texts(css("h2")) == ["Your record"]

  wait(1s)
  press_once(tab, :finger, second)
  expect tab.is_visible("Start")
}

// The record, scrolled to its end in a window of this size.
fn open_end_of(records: Records, width: Int, height: Int) -> BrowserTab {
  tab = open_with(records)
  tab.resize(width, height)
  tab.click("Your record")
  tab.scroll_by(css("h2"), 0.0, 9000.0)
  wait(1s)
  tab
}

test "on a phone held sideways, a double tap on Erase my record leaves the question open" {
  set_time_limit(120s)
  tab = open_end_of(hundred_games(), 667, 375)
  corner = spot_on(tab, "Erase my record", across: 0.04, down: 0.1)
  press_once(tab, :finger, corner)
  wait(200ms)
  press_once(tab, :finger, Spot { ..corner, y: spot_on(tab, "Erase", down: 0.9).y })
  expect saved_in(tab).listed.size == 100 and tab.is_visible("Erase your record?")
  wait(1s)
  tab.tap("Erase")
  expect saved_in(tab).listed.is_empty()
}

// The points of a grid that are less than 100 pixels from this one, and on one of these buttons.
fn slips_onto(buttons: [BoundingBox], from: Spot) -> List<Spot> {
  steps = [-75.0, -50.0, -25.0, 0.0, 25.0, 50.0, 75.0]
  steps
    .flat_map(x => steps.map(y => Spot { x: from.x + x, y: from.y + y }))
    .filter(spot => (spot.x - from.x).hypot(spot.y - from.y) < 100.0)
    .filter(spot => buttons.any(it => it.overlaps(BoundingBox {
      x: spot.x,
      y: spot.y,
      width: 1.0,
      height: 1.0,
    })))
}

test "wherever the second half of a double press lands, the question about erasing stays open" {
  set_time_limit(300s)
  (width, height) = each((568, 320), (640, 360), (667, 375), (390, 800))
  tool = each(Tool.mouse, Tool.finger)

  // A record from before there was a list is short, which puts the button in mid-screen.
  records = if width < height {
    json.decode<Records>(`{"games":3,"best":4.0}`)
  } else {
    records_at([6, 12])
  }

  tab = open_end_of(records, width, height)
  first = spot_on(tab, "Erase my record", across: 0.1, down: 0.2)
  tab.press_in("Erase my record", "enter")
  slips = slips_onto(tab.bounding_boxes(css("dialog button")), first)
  expect not slips.is_empty()
  for second in slips {
    tab.press("escape")
    wait(600ms)
    press_twice(tab, tool, first, second)
    expect saved_in(tab) == records and tab.is_visible("Erase your record?")
    expect not tab.is_focused("Erase")
  }
}

test "a double tap on Cancel doesn't ask about erasing again" {
  set_time_limit(120s)
  tab = open_end_of(records_at([6, 12]), 667, 375)
  second = spot_on(tab, "Erase my record", across: 0.04, down: 0.2)
  tab.tap("Erase my record")
  wait(1s)
  press_twice(tab, :finger, spot_on(tab, "Cancel", across: 0.9, down: 0.9), second)
  expect tab.count(css("dialog")) == 0
}

test "keys answer the question about erasing at once, even after a tap that was dropped" {
  tab = open_end_of(records_at([6]), 667, 375)
  press_once(tab, :finger, spot_on(tab, "Erase my record", across: 0.1))
  press_once(tab, :finger, spot_on(tab, "Erase"))
  expect saved_in(tab).games == 1
  tab.press_in("Erase", each("enter", "space"))
  expect saved_in(tab).games == 0
}
