import ./bed { Bed }
import ./falls
import ./game { Game, peek, played }
import ./motion { are_close }
import ./take { tumble }

// Clips of every strength, from a large collapse to a few jostling grains.
fn sample_takes() -> List<Take> { played(7, 2).rounds.map(round => round.clip.filmed) }

fn look_alike(a: [Sprite], b: [Sprite]) -> Bool {
  a.size == b.size
    and List
      .filled_by(a.size, i => a[i].grain == b[i].grain and are_close(a[i].at, b[i].at))
      .all(it => it)
}

fn shows_bed(sprites: [Sprite], still: Bed) -> Bool {
  look_alike(sprites.sorted_by(it => it.grain), motion.at_rest(still).sorted_by(it => it.grain))
}

test "a backward film is the forward one, frame for frame, from the other end" {
  forward = Film(Clip { filmed: tumble(), direction: :forward })
  backward = Film(Clip { filmed: tumble(), direction: :backward })
  expect forward.sprites(0) != forward.sprites(last_frame)
  for frame in 0..=last_frame {
    expect backward.sprites(frame) == forward.sprites(last_frame - frame)
  }
}

test "a film opens on the take's first bed, and closes on its last" {
  for filmed in sample_takes() {
    expect shows_bed(develop(filmed).sprites(0), filmed.opening())
    expect shows_bed(develop(filmed).sprites(last_frame), filmed.closing())
  }
}

test "every grain that moves stays in the close-up from first to last" {
  set_time_limit(120s)
  for round in played(each(0..60), each(1, 30)).rounds {
    film = develop(round.clip.filmed)
    expect film.frames.all(frame => frame.all(point => film.camera.shows(point, 0.55)))
    expect film.camera.width < camera.wide_shot.width * 0.6
  }
}

// If this failed, the animation would hold a clue that the evidence doesn't count.
test "a backward film looks just as it would if the grains had really hopped that way" {
  for filmed in sample_takes() {
    backward = Film(Clip { filmed, direction: :backward })
    real = Film(Clip { filmed: filmed.reversed(), direction: :forward })
    expect backward.camera.left.is_near(real.camera.left, 0.000001)
    for frame in 0..=last_frame by 7 {
      expect look_alike(backward.sprites(frame), real.sprites(frame))
    }
  }
}

test "run backward, a large collapse opens with the water at the ledge's lip, as it does forward" {
  backward = Clip { filmed: peek(Game(0)).filmed, direction: :backward }
  expect Film(backward).water.lip == falls.water_over(backward.shown().opening()).lip
}
