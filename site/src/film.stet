// A film is a clip laid out frame by frame, ready to paint.
import ./bed { Grain }
import ./camera { Camera }
import ./clip { Clip }
import ./motion { Flight, Point, Sprite, longest_flight }
import ./take { Take }
import ./water { Water }

pub const frames_per_second = 60.0
pub const last_frame = 210
pub const seconds = F64(last_frame) / frames_per_second

// A streak reaches this many frames ahead of its grain, and as many behind. If it only trailed, it
// would show which way the clip was filmed.
pub const streak_reach = 6

// `path` is where the grain is in each of those frames, so the grain itself is at its middle.
pub data Streak { grain: Grain, path: List<Point> } where path.size == 2 * streak_reach + 1

// How far the grain travels, from one end of its streak to the other.
pub fn Streak.length(self) -> F64 {
  List
    .filled_by(
      @path.size - 1,
      i => (@path[i + 1].x - @path[i].x).hypot(@path[i + 1].y - @path[i].y),
    )
    .sum()
}

// Whether the middle of the streak is just where its own grain is.
spec fn Streak.joins_its_grain(self, cast: [Grain], places: [Point]) -> Bool {
  any i, place in places {
    i < cast.size and cast[i] == @grain and identical(@path[streak_reach], place)
  }
}

data Frame { places: List<Point>, streaks: List<Streak> }

// The grains that hop are the cast, and each frame says where they are. The rest are scenery.
pub type Film {
  pub readonly water: Water,
  pub readonly camera: Camera,
  scenery: List<Sprite>,
  cast: List<Grain>,
  frames: List<Frame>,
}
  claim @frames.size == last_frame + 1
  // No frame leaves out one of the cast, or has one too many.
  claim every frame in @frames { frame.places.size == @cast.size }
  claim every frame in @frames {
    every streak in frame.streaks { streak.joins_its_grain(@cast, frame.places) }
  }

// A backward clip is never laid out afresh. It gets the forward clip's frames.
pub fn Film.new(clip: Clip) -> Film {
  // A film has the take's grains, with none left out or added.
  claim every grain: Grain {
    result.copies_of(grain) == clip.filmed.opening().copies_of(grain)
  }

  claim result.water == clip.filmed.water
  claim if develop(clip.filmed) returns forward {
    if clip.direction == :forward { identical(result, forward) } else { result.mirrors(forward) }
  }

  var film = develop(clip.filmed)
  if clip.direction == :backward { film.frames.reverse() }

  film
}

// Whether this has exactly the other film's frames, in the opposite order, and differs in no other
// way.
spec fn Film.mirrors(self, other: Film) -> Bool {
  identical(@frames, other.frames.reversed())
    and identical(
      (@water, @camera, @scenery, @cast),
      (other.water, other.camera, other.scenery, other.cast),
    )
}

pub spec fn Film.copies_of(self, grain: Grain) -> Int {
  motion.copies_in(@scenery, grain) + @cast.count(other => other == grain)
}

// Every grain in the scene, as it is in one frame.
pub fn Film.sprites(self, frame: Int) -> List<Sprite> {
  require 0 <= frame <= last_frame
  claim result.map(sprite => sprite.grain) == @scenery.map(sprite => sprite.grain) + @cast
  claim every grain: Grain { motion.copies_in(result, grain) == @copies_of(grain) }

  @scenery
    + List.filled_by(@cast.size, i => Sprite { grain: @cast[i], at: @frames[frame].places[i] })
}

// The grains to paint. Leaving out the rest saves time.
pub fn Film.sprites_in_view(self, frame: Int, lens: Camera) -> List<Sprite> {
  require 0 <= frame <= last_frame

  // A grain is kept if any part of it is in view, and none is made up.
  claim if @sprites(frame) returns scene {
    every sprite in scene {
      if lens.is_near_scene() and lens.overlaps(sprite.at, motion.grain_radius) {
        any kept in result { identical(kept, sprite) }
      }
    }
  }

  claim every grain: Grain { motion.copies_in(result, grain) <= @copies_of(grain) }

  @sprites(frame).filter(sprite => lens.shows(sprite.at, -1.0))
}

// A streak for each grain that's in the air in this frame.
pub fn Film.streaks(self, frame: Int) -> List<Streak> {
  require 0 <= frame <= last_frame

  @frames[frame].streaks
}

// A backward clip has the forward clip's very streaks, in the opposite order.
pub proof fn streaks_are_mirrored(filmed: Take, frame: Int) {
  require 0 <= frame <= last_frame
  claim if Film(Clip { filmed, direction: :forward }) returns forward {
    if Film(Clip { filmed, direction: :backward }) returns backward {
      identical(backward.streaks(frame), forward.streaks(last_frame - frame))
    }
  }
}

// The take's hops, timed so that the first and last frames have every grain at rest.
pub fn flights(filmed: Take) -> List<Flight> {
  claim result.size == filmed.hops.size
  claim every i, flight in result {
    identical(flight.middle, halfway_second(filmed.hops[i].time))
  }

  claim every flight in result { 0.0 < flight.middle < seconds }

  List.filled_by(filmed.hops.size, i => {
    Flight(filmed.stills[i], filmed.hops[i].move, halfway_second(filmed.hops[i].time))
  })
}

fn halfway_second(time: F64) -> F64 {
  claim if 0.0 <= time <= 1.0 { 0.0 < result < seconds }

  longest_flight / 2.0 + time * (seconds - longest_flight)
}

// A film neither hurries nor lingers at one end more than the other.
pub proof fn hops_are_shown_alike_both_ways(time: F64) {
  require 0.0 <= time <= 1.0
  claim (halfway_second(time) + halfway_second(1.0 - time) - seconds).abs() <= 1e-12
}

pub fn second_of(frame: Int) -> F64 { F64(frame) / frames_per_second }

fn develop(filmed: Take) -> Film {
  claim every grain: Grain { result.copies_of(grain) == filmed.opening().copies_of(grain) }
  claim result.water == filmed.water

  hops = flights(filmed)
  movers = Set.of(hops.map(flight => flight.grain))
  opening = motion.at_rest(filmed.opening())

  // The cast is painted in the order of its numbers, which says nothing about which end came first.
  cast = opening.filter(sprite => movers.has(sprite.grain)).sorted_by(sprite => sprite.grain)
  places = List.filled_by(last_frame + 1, frame => {
    cast.map(sprite => position(sprite, hops, second_of(frame)))
  })

  frames = List.filled_by(last_frame + 1, frame => {
    Frame { places: places[frame], streaks: streaks_at(frame, cast, places, hops) }
  })

  Film {
    water: filmed.water,
    camera: camera.close_up(places.flat_map(frame => frame)),
    scenery: opening.filter(sprite => not movers.has(sprite.grain)),
    cast: cast.map(sprite => sprite.grain),
    frames,
  }
}

fn position(start: Sprite, hops: [Flight], second: F64) -> Point {
  var point = start.at
  for flight in hops {
    if flight.grain == start.grain { point = flight.carry(point, 0.0, flight.progress(second)) }
  }

  point
}

// `places` says where each of the cast is in every frame.
fn streaks_at(frame: Int, cast: [Sprite], places: [List<Point>], hops: [Flight]) -> List<Streak> {
  require 0 <= frame <= last_frame and places.size == last_frame + 1
  claim every streak in result {
    streak.joins_its_grain(cast.map(sprite => sprite.grain), places[frame])
  }

  // A grain has a streak just if it's in the air.
  claim every streak in result {
    hops.any(flight => flight.grain == streak.grain and flight.is_under_way(second_of(frame)))
  }

  claim every sprite in cast {
    if hops.any(flight => flight.grain == sprite.grain and flight.is_under_way(second_of(frame))) {
      result.any(streak => streak.grain == sprite.grain)
    }
  }

  flying = hops.filter(flight => flight.is_under_way(second_of(frame)))
  var streaks = List<Streak>()
  for i, sprite in cast {
    if not flying.any(flight => flight.grain == sprite.grain) { continue }

    // Before the first frame and after the last, a grain rests where that frame has it.
    path = List.filled_by(2 * streak_reach + 1, step => {
      places[(frame - streak_reach + step).clamp(0, last_frame)][i]
    })

    streaks.push(Streak { grain: sprite.grain, path })
  }

  streaks
}
