import ./bed { Bed }
import ./falls
import ./game { Game, peek }
import ./motion
import ./helpers/measures { are_close }
import ./helpers/samples { clip_at_six, played, tumble }

// Clips of every strength, from a large collapse to a few jostling grains.
fn sample_takes() -> List<Take> { played(7, 2).rounds.map(round => round.clip.filmed) }

fn look_alike(a: [Sprite], b: [Sprite]) -> Bool {
  a.size == b.size
    and List
      .filled_by(a.size, i => a[i].grain == b[i].grain and are_close(a[i].at, b[i].at))
      .all(it => it)
}

fn shows_bed(sprites: [Sprite], still: Bed) -> Bool {
  look_alike(sprites.sorted_by(it => it.grain), motion.at_rest(still).sorted_by(it => it.grain))
}

test "a backward film is the forward one, frame for frame, from the other end" {
  forward = Film(Clip { filmed: tumble(), direction: :forward })
  backward = Film(Clip { filmed: tumble(), direction: :backward })
  expect forward.sprites(0) != forward.sprites(last_frame)
  for frame in 0..=last_frame {
    expect backward.sprites(frame) == forward.sprites(last_frame - frame)
    expect backward.streaks(frame) == forward.streaks(last_frame - frame)
  }
}

test "a film opens on the take's first bed, and closes on its last" {
  for filmed in sample_takes() {
    expect shows_bed(develop(filmed).sprites(0), filmed.opening())
    expect shows_bed(develop(filmed).sprites(last_frame), filmed.closing())
  }
}

test "every grain that moves stays in the close-up from first to last" {
  set_time_limit(120s)
  for round in played(each(0..60), each(1, 30)).rounds {
    film = develop(round.clip.filmed)
    expect film.frames.all(frame => frame.places.all(point => film.camera.shows(point, 0.55)))
    expect film.camera.width < camera.wide_shot.width * 0.6
  }
}

// If this failed, the animation would hold a clue that the evidence doesn't count.
test "a backward film looks just as it would if the grains had really hopped that way" {
  for filmed in sample_takes() {
    backward = Film(Clip { filmed, direction: :backward })
    real = Film(Clip { filmed: filmed.reversed(), direction: :forward })
    expect backward.camera.left.is_near(real.camera.left, 0.000001)
    for frame in 0..=last_frame by 7 {
      expect look_alike(backward.sprites(frame), real.sprites(frame))
    }
  }
}

test "run backward, a large collapse opens with the water at the ledge's lip, as it does forward" {
  backward = Clip { filmed: peek(Game(0)).filmed, direction: :backward }
  expect Film(backward).water.lip == falls.water_over(backward.shown().opening()).lip
}

test "two long falls have longer streaks than a short hop, and a still frame has none" {
  shown = Film(clip_at_six(3))
  (falls, hops) = (shown.streaks(84), shown.streaks(132))
  expect falls.size == 2 and hops.size == 1
  expect falls.all(fall => fall.length() > 3.0 * hops[0].length())
  for frame in [0, 114, last_frame] { expect shown.streaks(frame).is_empty() }
}

test "a faint clip has a streak for each grain in the air" {
  shown = Film(clip_at_six(12))
  expect [20, 44, 125, 160, 205].map(frame => shown.streaks(frame).size) == [0, 1, 2, 3, 0]
}

// The clip's first hop is in the air from frame 33 to frame 56.
test "a grain has no streak just before it hops, or once it has landed" {
  shown = Film(clip_at_six(12))
  expect [32, 33, 56, 57].map(frame => shown.streaks(frame).any(it => it.grain == 557))
    == [false, true, true, false]
}

test "a streak is its grain's travel for a tenth of a second each way, in just the frames of a hop" {
  set_time_limit(120s)
  for filmed in sample_takes() {
    (film, hops) = (develop(filmed), flights(filmed))
    opening = motion.at_rest(filmed.opening()).filter(it => film.cast.has(it.grain))
    for frame in 0..=last_frame {
      (second, streaks) = (F64(frame) / 60.0, film.streaks(frame))
      for start in opening {
        is_in_air = hops.any(it => it.grain == start.grain and 0.0 < it.progress(second) < 1.0)
        expect streaks.count(it => it.grain == start.grain) == if is_in_air { 1 } else { 0 }
        streak = streaks.first_where(it => it.grain == start.grain) else continue
        travel = List.filled_by(13, i => position(start, hops, second - 0.1 + F64(i) / 60.0))
        expect is_same_path(streak.path, travel)
      }
    }
  }
}

fn is_same_path(a: [Point], b: [Point]) -> Bool {
  a.size == b.size and List.filled_by(a.size, i => are_close(a[i], b[i])).all(it => it)
}

test "a backward film's streaks lie just where they would if the grains had really hopped that way" {
  for filmed in sample_takes() {
    backward = Film(Clip { filmed, direction: :backward })
    real = Film(Clip { filmed: filmed.reversed(), direction: :forward })
    for frame in 0..=last_frame {
      (seen, expected) = (backward.streaks(frame), real.streaks(frame))
      expect seen.map(it => it.grain) == expected.map(it => it.grain)
      for i, streak in seen {
        expect is_same_path(streak.path.reversed(), expected[i].path)
      }
    }
  }
}
