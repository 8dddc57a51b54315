import math { tau }
import test_tabs { BrowserTab, TestColor, css, wait }
import ./bed { Grain }
import ./clip { Clip }
import ./film { Film, last_frame }
import ./game { Game }
import ./ledger { Ledger }
import ./motion { grain_radius }
import ./paint { face_color }
import ./paint_marks { is_marked }
import ./helpers/measures { are_close, distance }
import ./helpers/pixels { colors_at, expect_painted }
import ./helpers/reading { frame_on }
import ./helpers/samples { clip_at_six }
import ./helpers/visit { advance_both, call_through, finish_game, start_game, wait_for_replay }

with test_tabs

test "a streak's strokes are the same whichever end its path starts at" {
  share = F64(each(1..=strokes)) / F64(strokes)
  for streak in Film(clip_at_six(3)).streaks(84) {
    (one, other) = (
      middle_of(streak, share),
      middle_of(Streak { ..streak, path: streak.path.reversed() }, share),
    )
    for i, point in one.reversed() { expect are_close(point, other[i]) }
  }
}

// Plays ledge 11 at 6, until the clip with this number begins.
fn tab_at_clip(number: Int) -> BrowserTab {
  tab = start_game(11)
  var twin = Game(11)
  call_through(tab, edit twin, number - 1, 6)
  advance_both(tab, edit twin)
  tab
}

fn play_to(tab: BrowserTab, frame: Int) {
  while frame_on(tab) < frame { wait(20ms) }

  expect frame_on(tab) == frame
}

// A pixel at which to look for this grain's streak.
data Probe { grain: Grain, pixel: Point }

// Points around each grain that ever hops, just outside it. The first frame shows what lies behind
// them, and no grain, arrow or figure covers them in this one. They keep away from the others that
// hop, since a neighbor's streak may be much the same color.
fn probes_in(clip: Clip, frame: Int) -> List<Probe> {
  (shown, entries) = (Film(clip), Ledger(clip).entries)
  (lens, scene) = (shown.camera, shown.sprites(frame))
  obstacles = scene + shown.sprites(0)
  cast = scene.filter(it => entries.any(entry => entry.flight.grain == it.grain))
  var probes = List<Probe>()
  for sprite in cast {
    for turn in 0..24 {
      angle = tau * F64(turn) / 24.0
      at = Point { x: sprite.at.x + 0.7 * angle.cos(), y: sprite.at.y + 0.7 * angle.sin() }
      if lens.shows(at, 0.1)
          and obstacles.all(it => distance(it.at, at) > grain_radius + 0.06)
          and cast.all(it => it.grain == sprite.grain or distance(it.at, at) > 1.1)
          and not is_marked(lens.pixel(at), entries, film.second_of(frame), lens) {
        probes.push(Probe { grain: sprite.grain, pixel: lens.pixel(at) })
      }
    }
  }

  expect not probes.is_empty()
  probes
}

fn look(tab: BrowserTab, probes: [Probe]) -> List<TestColor> {
  colors_at(tab, probes.map(probe => probe.pixel))
}

// How far a color has gone from the bare one toward this grain's own, from 0 to 1. It's none if it
// has gone toward some other color.
fn tint(seen: TestColor, bare: TestColor, grain: Grain) -> F64? {
  face = face_color(grain)
  whole = [face[0] - F64(bare.r), face[1] - F64(bare.g), face[2] - F64(bare.b)]
  part = [F64(seen.r - bare.r), F64(seen.g - bare.g), F64(seen.b - bare.b)]
  share = [0, 1, 2].sum(i => part[i] * whole[i]) / whole.sum(it => it * it)

  // The browser rounds after each stroke.
  if [0, 1, 2].all(i => part[i].is_near(share * whole[i], 10.0)) { share } else { none }
}

// The grains that have a plain streak of their own color, in the order of their numbers.
fn streaked(probes: [Probe], seen: [TestColor], bare: [TestColor]) -> List<Grain> {
  var grains = Set<Grain>()
  for i, probe in probes {
    if tint(seen[i], bare[i], probe.grain) is some(share) and share > 0.4 {
      grains.add(probe.grain)
    }
  }

  grains.keys().sorted()
}

test "before a call, two long falls have streaks in their own colors, and none is left at the end" {
  set_time_limit(180s)
  falling = probes_in(clip_at_six(3), 84)
  mid_fall = falling.filter(probe => probe.grain is 588 | 589)
  ended = mid_fall + probes_in(clip_at_six(3), last_frame)
  tab = tab_at_clip(3)
  play_to(tab, 84)
  first_time = look(tab, falling)
  play_to(tab, last_frame)
  at_end = look(tab, ended)

  tab.click("Watch again")
  expect streaked(falling, first_time, look(tab, falling)) == [588, 589]
  expect look(tab, ended) == at_end
  play_to(tab, 84)
  expect look(tab, falling) == first_time
}

test "a streak fades with distance, and as fast ahead of its grain as behind" {
  set_time_limit(180s)
  shown = Film(clip_at_six(3))
  fall = shown.streaks(84).max_by(streak => streak.length()) else panic("grains are falling")
  pixels = [4, 3, 2, 8, 9, 10].map(step => shown.camera.pixel(fall.path[step]))
  tab = tab_at_clip(3)
  play_to(tab, 84)
  seen = colors_at(tab, pixels)
  tab.click("Watch again")
  bare = colors_at(tab, pixels)
  tints = List.filled_by(6, i => tint(seen[i], bare[i], fall.grain) else panic("it's the grain's"))
  (behind, ahead) = (tints[..3], tints[3..])
  for side in [behind, ahead] { expect side[0] > side[1] > side[2] > 0.2 }
  for i in 0..3 { expect behind[i].is_near(ahead[i], 0.06) }
}

// Scrubs a review to this frame. If no grain should have a streak, there must be no trace of one.
fn expect_streaks(tab: BrowserTab, clip: Clip, frame: Int, grains: [Grain]) {
  probes = probes_in(clip, frame)
  tab.type("Frame", "0")
  bare = look(tab, probes)
  tab.type("Frame", "{frame}")
  wait(5s)
  seen = look(tab, probes)
  expect streaked(probes, seen, bare) == grains
  if grains.is_empty() { expect seen == bare }
}

test "a paused review keeps its streaks, and has the same ones when it's reversed" {
  set_time_limit(180s)
  clip = clip_at_six(3)
  tab = tab_at_clip(3)
  tab.click("Forward")
  expect_streaks(tab, clip, 114, [])
  expect_streaks(tab, clip, 132, [601])
  expect_streaks(tab, clip, 84, [588, 589])

  reversed = probes_in(Clip { ..clip, direction: :backward }, last_frame - 84)
  probes = probes_in(clip, 84).filter(probe => reversed.has(probe))
  forward = look(tab, probes)
  tab.click("Reverse it")
  tab.type("Frame", "{last_frame - 84}")
  expect look(tab, probes) == forward
  tab.type("Frame", "{last_frame}")
  expect streaked(probes, forward, look(tab, probes)) == [588, 589]
}

test "a clip that's opened from the record has its streaks, on a laptop or a phone" {
  set_time_limit(240s)
  clip = clip_at_six(12)
  tab = start_game(11)
  _ = finish_game(tab, 11, 6)
  expect tab.has_text(css("h2"), "5.9 bits") and tab.texts(css(".scores dd"))[0] == "16 of 20"
  tab.reload()
  tab.click("Your record")
  tab.click("Open game 1")
  wait_for_replay()
  tab.click("Watch clip 12")
  for frame in [20, 205] { expect_streaks(tab, clip, frame, []) }

  expect_streaks(tab, clip, 44, [557])
  expect_streaks(tab, clip, 125, Film(clip).streaks(125).map(streak => streak.grain))
  tab.resize(390, 800)
  expect_streaks(tab, clip, 44, [557])
}

test "a review's arrow is drawn over the streak that it runs along" {
  set_time_limit(180s)
  shown = Film(clip_at_six(3))
  fall = shown.streaks(84).max_by(streak => streak.length()) else panic("grains are falling")
  tab = tab_at_clip(3)
  tab.click("Forward")
  tab.type("Frame", "84")
  [seen] = colors_at(tab, [shown.camera.pixel(fall.path[4])]) else panic("it's one pixel")
  expect (seen.r, seen.g, seen.b) == (255, 196, 107)
}

test "every grain shows its face among the streaks, in a faint clip or a collapse" {
  set_time_limit(180s)
  (number, frame, in_air) = each((12, 160, 3), (1, 112, 7))
  shown = Film(clip_at_six(number))
  tab = if number == 1 { start_game(11) } else { tab_at_clip(number) }
  tab.set_frame_rate(15)
  tab.click("Watch again")
  play_to(tab, frame)
  scene = shown.sprites(frame)
  seen = expect_painted(tab, scene, scene, shown.camera)
  flying = shown.streaks(frame).map(streak => streak.grain)
  expect flying.size == in_air and seen.size >= 50
  expect seen.count(sprite => flying.has(sprite.grain)) >= 3
}
