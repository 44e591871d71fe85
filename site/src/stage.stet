// The canvas on which the yard is painted.
import browser
import ./picture/brush { Brush }
import ./picture/scenery
import ./picture/space { Camera }

fn paint_backdrop(canvas: HTMLCanvasElement) {
  camera = Camera(F64(max(canvas.client_width, 1)), F64(max(canvas.client_height, 1)))
  brush = Brush.fitted_to(canvas, camera, min(window.device_pixel_ratio, 2.0)) else return
  scenery.paint(brush)
}

pub view Stage() {
  <canvas
    id="backdrop"
    aria-hidden="true"
    on.mount={ResizeObserver(_ => paint_backdrop(element)).observe(element)}
  ></canvas>
}
