import test_tabs { BrowserTab, becomes_true, open_blank_tab, wait }
import ./bed { Move }
import ./camera { Camera }
import ./film { Film }
import ./game { Game, peek }
import ./motion { Point, Sprite }
import ./helpers/pixels { colors_at }
import ./helpers/visit { start_game }

with test_tabs

// Whether a hop across this gap is worth more than its fall, which is what a chevron has to mean.
fn helps_a_hop(water: Water, gap: Int) -> Bool {
  (ledge, downstream) = (falls.fresh_ledge(), Move { from: gap, to: gap + 1 })
  water.evidence(ledge, downstream) > ledge.fall(downstream)
}

fn is_clear(point: Point, scene: [Sprite], lens: Camera) -> Bool {
  lens.shows(point, 0.5) and scene.all(it => (it.at.x - point.x).hypot(it.at.y - point.y) > 1.0)
}

// The two arms of a › that's centered here are brighter than the water beside them, and so is its
// tip. The notch behind the tip is not.
fn has_chevron(tab: BrowserTab, lens: Camera, at: Point) -> Bool {
  places = [(-0.4, 0.0), (0.4, 0.0), (0.0, 0.11), (0.0, -0.11), (0.11, 0.0), (-0.13, 0.0)]
  pixels = places.map(((right, up)) => lens.pixel(Point { x: at.x + right, y: at.y + up }))
  reds = colors_at(tab, pixels).map(color => color.r)
  reds[2..].map(red => 2 * red > reds[0] + reds[1] + 16) == [true, true, true, false]
}

// Looks at the top chevron's place in each gap where no grain hides it, and returns what it found.
fn expect_chevrons(tab: BrowserTab, shown: Film, lens: Camera) -> List<Bool> {
  var found = List<Bool>()
  for gap in 0..falls.width - 1 {
    (left, right) = (motion.center(bed.spot(gap, 0)), motion.center(bed.spot(gap + 1, 0)))
    at = Point { x: (left.x + right.x) / 2.0, y: if gap % 2 == 0 { 12.1 } else { 10.6 } }
    if not is_clear(at, shown.sprites(0), lens) { continue }
    is_marked = has_chevron(tab, lens, at)
    expect (gap, is_marked) == (gap, helps_a_hop(shown.water, gap))
    found.push(is_marked)
  }

  found
}

test "chevrons point downstream in just the gaps where the current adds to a hop's evidence" {
  set_time_limit(120s)
  ledge = each(1, 2, 7)
  shown = Film(peek(Game(ledge)))
  tab = open_blank_tab()
  tab.set_frame_rate(10)
  tab.visit("/?ledge={ledge}")
  tab.click("Start")

  // The wide shot takes in the end of the current.
  from_afar = expect_chevrons(tab, shown, camera.wide_shot)
  expect from_afar.count(it => it) >= 12 and from_afar.count(it => not it) >= 25

  expect becomes_true(3s, () => tab.is_enabled("Forward"))
  expect expect_chevrons(tab, shown, shown.camera).count(it => it) >= 8
}

// Water that moved would look the same in a backward clip as in a forward one, so the two wouldn't
// have the same frames.
test "nothing in a clip moves but its grains" {
  set_time_limit(120s)
  shown = Film(peek(Game(7)))
  scene = List.filled_by(43, i => shown.sprites(5 * i)).flat_map(it => it)
  lens = shown.camera
  grid = List.filled_by(600, i => Point {
    x: lens.left + lens.width * (F64(i % 20) + 0.5) / 20.0,
    y: lens.bottom + lens.height() * (F64(i) + 0.5) / 600.0,
  })

  pixels = grid.filter(point => is_clear(point, scene, lens)).map(point => lens.pixel(point))
  expect pixels.size >= 200
  tab = start_game(7)
  first = colors_at(tab, pixels)
  for time in [1300ms, 3s] {
    wait(time)
    expect colors_at(tab, pixels) == first
  }
}
