// The canvas that a clip is shown on.
import browser
import ./camera
import ./clip { Clip }
import ./film { Film }
import ./paint
import ./projector

pub view Screen(clip: Clip) {
  var pen: CanvasRenderingContext2D? = none
  live shown = Film(clip)

  task repaint {
    restart on @pen, @shown, projector.frame, projector.zoom

    ready = @pen else return
    paint.paint_frame(ready, @shown, projector.frame, @shown.camera.approached(projector.zoom))
  }

  <canvas
    width={camera.pixels_wide}
    height={camera.pixels_high}
    role="img"
    aria-label="A close-up of hopping grains"
    on.mount={@pen = element.get_context("2d")}
  ></canvas>
}
