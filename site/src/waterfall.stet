// The live waterfall on the first screen, which can be run either way.
import browser
import icons { Icon }
import ./camera
import ./clip { Direction }
import ./falls
import ./paint
import ./projector { seconds_to_next_frame }
import ./reel { Reel }

// The reel begins this many seconds in, so that there's something to wind back.
const head_start = 25.0

pub view Waterfall() {
  // This is none while the waterfall is paused.
  var running: Direction? = if Window.matches_media("(prefers-reduced-motion: reduce)") {
    none
  } else {
    :forward
  }

  fn animate(canvas: HTMLCanvasElement) {
    pen = canvas.get_context("2d") else return
    var reel = Reel(Random.below(1_000_000_000))
    reel.wind(head_start)
    var lip = F64(falls.water_over(reel.bed).lip)
    var last_time = await Window.next_frame()
    loop {
      paint.paint_live(pen, reel.sprites(), lip, reel.second)
      await until @running is not none
      seconds = await seconds_to_next_frame(edit last_time)
      way = @running else continue
      reel.wind(if way == :forward { seconds } else { -seconds })

      // The lip moves a column at a time, and the water glides after it.
      lip += (F64(falls.water_over(reel.bed).lip) - lip) * seconds
      if reel.second == 0.0 { @running = :forward }
      if reel.is_worn() and way == :forward { @running = :backward }
    }
  }

  <figure class="stage">
    <canvas
      width={camera.pixels_wide}
      height={camera.pixels_high}
      role="img"
      aria-label="A waterfall wears back a ledge of grains, which spread into a pool"
      on.mount={await animate(element)}
    ></canvas>
    <div class="transport">
      <span class="muted wide-only">"From here, it's easy to tell."</span>
      <div class="segmented end" role="group" aria-label="Run the waterfall">
        <button aria-pressed={@running == :backward} on.click={@running = :backward}>
          <Icon name={icons.rewind}/>"Backward"
        </button>
        <button aria-label="Pause" aria-pressed={@running is none} on.click={@running = none}>
          <Icon name={icons.pause}/>
        </button>
        <button aria-pressed={@running == :forward} on.click={@running = :forward}>
          "Forward"<Icon name={icons.fast_forward}/>
        </button>
      </div>
    </div>
  </figure>
}
