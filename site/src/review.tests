import test_tabs { BoundingBox, BrowserTab, css, wait }
import ./bed
import ./camera
import ./game { Game, peek }
import ./motion
import ./helpers/layout { fits_height, is_inside, window_box }
import ./helpers/samples { calls_in, ledge_opening, tumble }
import ./helpers/visit { load_game, open_quick_tab, start_game, wait_for_lead_in }

test "the graph steps up and down with the evidence" {
  ledger = Ledger(Clip { filmed: tumble(), direction: :backward })

  // The total goes to 2, to 0 and to -4, on a scale from 2 at 5 to -4 at 95.
  expect outline(ledger, total => max(total, 0))
    == "0,35 211,35 211,5 500,5 500,35 693,35 693,35 1000,35 1000,35"
  expect outline(ledger, total => min(total, 0))
    == "0,35 211,35 211,35 500,35 500,35 693,35 693,95 1000,95 1000,35"
}

test "the evidence builds to the clip's total, and changes sign when the clip is reversed"
    with test_tabs {
  set_time_limit(120s)
  ledge = ledge_opening(:backward)
  bits = peek(Game(ledge)).filmed.evidence()
  tab = start_game(ledge)
  expect tab.count(css(".running, .so-far, .dot")) == 0
  expect not tab.has_text(css("main"), "{bits} bits")

  tab.click("Backward")
  expect tab.is_visible("Running backward")
  expect tab.texts(css(".so-far strong")) == ["0"]
  wait(4s)
  expect tab.texts(css(".so-far strong")) == ["−{bits}"]
  expect tab.has_text(css("figcaption"), "which makes {bits} bits for backward.")

  tab.click("Reverse it")
  tab.type("Frame", "210")
  expect tab.is_visible("Running forward")
  expect tab.texts(css(".so-far strong")) == ["+{bits}"]
  expect tab.is_visible("It ran backward, as you said.")
}

test "scrubbing stops the clip, and Play goes on from there" with test_tabs {
  tab = start_game(7)
  tab.click("Forward")
  tab.type("Frame", "180")
  wait(1s)
  expect tab.value("Frame") == "180"
  tab.click("Play")
  wait(1s)
  expect tab.value("Frame") == "210"

  // At the end, Play starts over.
  tab.click("Play")
  tab.click("Pause")
  wait(1s)
  expect (tab.value("Frame").to_int() else 210) < 30
}

test "the bits so far are those of the hops that the frame has reached" with test_tabs {
  shown = peek(Game(7)).shown()
  tab = start_game(7)
  tab.click("Forward")
  for frame in [30, 70, 105, 140, 180] {
    tab.type("Frame", "{frame}")

    // A take is shown from frame 24 to frame 186.
    made = shown.hops.filter(hop => 24.0 + 162.0 * hop.time <= F64(frame))
    expect tab.texts(css(".so-far strong")) == [wording.signed(made.sum(hop => hop.evidence))]
  }
}

test "on an upright phone, no label covers the ledge's lip" with test_tabs {
  clip = peek(Game(11))
  lip = clip.filmed.water.lip
  top = motion.center(bed.spot(lip - 1, clip.filmed.opening().columns[lip - 1].size - 1))
  pixel = Film(clip).camera.pixel(top)
  tab = start_game(11)
  tab.resize(390, 800)
  tab.click("Forward")
  canvas = tab.bounding_box(css("canvas"))
  scale = canvas.width / camera.pixels_wide
  (x, y) = (canvas.x + pixel.x * scale, canvas.y + pixel.y * scale)
  grain = BoundingBox { x: x - 4.0, y: y - 4.0, width: 8.0, height: 8.0 }
  expect grain.overlaps(canvas) and not grain.overlaps(tab.bounding_box(css(".running")))
}

// The lip can be anywhere in a close-up, so no part of the picture is safe to cover.
test "at any size, nothing covers a review's picture, and the way that it's running is in view"
    with test_tabs {
  set_time_limit(120s)
  tab = start_game(11)
  tab.click("Forward")
  for (width, height) in [(320, 568), (390, 800), (844, 390), (1280, 600), (1440, 800)] {
    tab.resize(width, height)
    canvas = tab.bounding_box(css("canvas"))
    others = tab.bounding_boxes(css("main *:not(canvas, :has(canvas))"))
    expect others.filter(box => box.overlaps(canvas)) == []
    expect fits_height(tab, css(".running"), height)
  }
}

fn open_phone(width: Int, height: Int) -> BrowserTab {
  tab = open_quick_tab()
  tab.add_touch_screen()
  tab.resize(width, height)
  tab
}

// Whichever of the picture, the verdict's headline and the button that goes on isn't wholly in the
// window, or is overlapped by something else.
fn out_of_sight(tab: BrowserTab, width: Int, height: Int) -> List<Text> {
  window = window_box(width, height)
  parts: List<Text> = ["canvas", ".verdict h2", ".turn > button"]
  parts.filter(part => {
    box = tab.bounding_box(css(part))
    others = tab.bounding_boxes(css(".page :is(h2, p, dl, button, canvas):not({part})"))
    not is_inside(box, window) or others.any(other => other.overlaps(box))
  })
}

test "on a short phone, a review plays in view, with its verdict and Next clip" with test_tabs {
  set_time_limit(120s)
  (width, height) = each((375, 629), (375, 553), (360, 560), (320, 568))
  tab = open_phone(width, height)
  load_game(tab, 11)
  tab.tap("Backward")
  wait(1s)
  expect tab.is_visible("Right.") and tab.is_visible("Next clip")
  expect out_of_sight(tab, width, height) == []
}

// These calls meet every kind of verdict, and end on the longest. The page has the most to show in
// a practice game that can't be saved, and each call is tapped with the page scrolled down a
// little.
test "on any upright phone, every call leaves its picture, its verdict and the way on in view"
    with test_tabs {
  set_time_limit(300s)
  (width, height, is_practice) = each(
    (375, 629, false),
    (375, 553, true),
    (360, 560, true),
    (320, 568, true),
    (390, 664, true),
    (430, 739, true),
  )
  tab = open_phone(width, height)
  load_game(tab, 11)
  if is_practice {
    tab.tap("Backward")
    load_game(tab, 11)
    tab.set_storage_full(true)
  }

  var headlines = Set<Text>()
  for call in calls_in("BBFBBFBFBFFBFBFFBFBFF") {
    tab.scroll_by(css(".calls"), 0.0, 150.0)
    tab.tap(call.label)
    expect out_of_sight(tab, width, height) == []
    headlines.add(tab.texts(css(".verdict h2"))[0])
    tab.press("n")
    wait_for_lead_in()
  }

  expect headlines.size == 5 and tab.is_visible("Play again")
}
