// The canvas that a clip is shown on.
import browser
import ./camera
import ./film { Film }
import ./ledger { Entry }
import ./paint { paint_frame }
import ./paint_marks { paint_marks }
import ./projector

pub view Screen(shown: Film, marks: List<Entry> = []) {
  var pen: CanvasRenderingContext2D? = none

  task repaint {
    restart on @pen, shown, marks, projector.frame, projector.zoom

    ready = @pen else return
    lens = shown.camera.approached(projector.zoom)
    paint_frame(ready, shown, projector.frame, lens)
    paint_marks(ready, marks, film.second_of(projector.frame), lens)
  }

  <canvas
    width={camera.pixels_wide}
    height={camera.pixels_high}
    role="img"
    aria-label="A close-up of hopping grains"
    on.mount={@pen = element.get_context("2d")}
  ></canvas>
}
