import test_tabs { becomes_true, open_tab, wait }
import ./clip { Direction }
import ./game { Game, peek }
import ./motion
import ./helpers/pixels { expect_painted }
import ./helpers/reading { frame_on }
import ./helpers/samples { ledge_opening }
import ./helpers/visit { start_game }

with test_tabs

// The color of a grain's face, worked out from its "hsl(24 30% 52%)" as CSS defines that. This
// isn't in helpers/, since `color_of` is private.
pub fn face_color(grain: Grain) -> List<F64> {
  parts =
    color_of(grain, 0.0).replace("hsl(", "").replace("%", "").replace(")", "").split(' ').list()
  [hue, saturation, lightness] = parts.filter_map(part => part.to_float()) else panic("it's HSL")
  swing = saturation / 100.0 * min(lightness, 100.0 - lightness)
  [0.0, 8.0, 4.0].map(offset => {
    k = (offset + hue / 30.0).floor_mod(12.0)
    2.55 * (lightness - swing * min(k - 3.0, 9.0 - k).clamp(-1.0, 1.0))
  })
}

test "every grain in the close-up is painted, including those that its edge cuts through" {
  set_time_limit(120s)

  // On these ledges, some grains show though their centers are out of view.
  ledge = each(4, 12)
  shown = Film(peek(Game(ledge)))
  tab = start_game(ledge)
  wait(1500ms)
  scene = shown.sprites(frame_on(tab))
  seen = expect_painted(tab, scene, scene, shown.camera)
  expect seen.size >= 100
  expect seen.count(sprite => not shown.camera.shows(sprite.at, 0.5)) >= 10
  expect seen.any(sprite => not shown.camera.shows(sprite.at, 0.0))
}

test "a clip plays at an even pace, with each moving grain where its frame has it" {
  set_time_limit(120s)
  ledge = ledge_opening(each(Direction.forward, Direction.backward))
  shown = Film(peek(Game(ledge)))
  tab = start_game(ledge)
  var frame = frame_on(tab), sightings = 0
  while frame < film.last_frame {
    wait(200ms)
    earlier = shown.sprites(frame)
    frame = min(frame + 12, film.last_frame)
    expect frame_on(tab) == frame
    scene = shown.sprites(frame)
    moved =
      List.filled_by(scene.size, i => i).filter(i => scene[i] != earlier[i]).map(i => scene[i])
    sightings += expect_painted(tab, moved, scene, shown.camera).size
  }

  expect sightings >= 30
}

test "wound back to its start, the live waterfall shows every grain of the whole ledge" {
  set_time_limit(180s)
  tab = open_tab("/")
  tab.set_frame_rate(10)
  tab.click("Backward")
  expect becomes_true(30s, () => tab.attribute("Forward", "aria-pressed") == "true")
  scene = motion.at_rest(falls.fresh_ledge())
  expect expect_painted(tab, scene, scene, camera.wide_shot).size == scene.size
}
