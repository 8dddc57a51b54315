// How far the clip on the screen has played. Only one clip is ever on the screen.
import ./film { last_frame }

const zoom_seconds = 0.7
const settling_time = 250ms

pub var frame = 0

// This goes from 0 at the wide shot to 1 at the close-up.
pub var zoom = 1.0

// Whether the camera is still moving in, so that the player hasn't seen any of the clip.
pub var is_leading_in = false

pub live is_playing = run.running

// Shows where the clip was filmed, moves in, and plays it.
pub fn introduce() { run(leads_in: true) }

pub fn play_from_start() {
  seek(0)
  run()
}

pub fn play_or_pause() {
  if @is_playing { seek(@frame) } else if @frame == last_frame { play_from_start() } else { run() }
}

// Stops at this frame.
pub fn seek(to: Int) {
  run.stop()
  (@frame, @zoom, @is_leading_in) = (to.clamp(0, last_frame), 1.0, false)
}

action run(leads_in: Bool = false) {
  restart if running

  if leads_in { await lead_in() }
  var second = film.second_of(@frame), last_time = await Window.next_frame()
  while @frame < last_frame {
    second += await seconds_to_next_frame(edit last_time)
    @frame = (second * film.frames_per_second).round().to_int_clamped(0, last_frame)
  }
}

fn lead_in() {
  is_still = Window.matches_media("(prefers-reduced-motion: reduce)")
  (@frame, @zoom, @is_leading_in) = (0, if is_still { 1.0 } else { 0.0 }, true)
  await sleep(settling_time)
  var last_time = await Window.next_frame()
  while @zoom < 1.0 {
    seconds = await seconds_to_next_frame(edit last_time)
    @zoom = min(@zoom + seconds / zoom_seconds, 1.0)
  }

  await sleep(settling_time)
  @is_leading_in = false
}

// There are no frames in a hidden tab, so a long gap counts as a short one, and nothing is missed.
pub fn seconds_to_next_frame(edit last_time: F64) -> F64 {
  now = await Window.next_frame()
  min(now - replace(edit last_time, now), 100.0) / 1000.0
}
