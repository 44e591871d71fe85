// Two canvases: a backdrop that's painted once, and the action on top of it.
import browser
import ./picture/blooms { Swatches }
import ./picture/brush { Brush }
import ./picture/scene
import ./picture/scenery
import ./picture/space { Camera }
import ./player

var action_brush: Brush? = none
var swatches = Swatches()

fn brush_for(canvas: HTMLCanvasElement) -> Brush? {
  camera = Camera(F64(max(canvas.client_width, 1)), F64(max(canvas.client_height, 1)))
  Brush.fitted_to(canvas, camera, min(window.device_pixel_ratio, 2.0))
}

fn paint_backdrop(canvas: HTMLCanvasElement) {
  if brush_for(canvas) is some(fitted) { scenery.paint(fitted) }
}

fn fit_action(canvas: HTMLCanvasElement) {
  @action_brush = brush_for(canvas)
  draw_action()
}

fn draw_action() {
  if @action_brush is some(fitted) { scene.draw(fitted, @swatches, player.show) }
}

task redraw {
  restart on player.show.now

  draw_action()
}

pub view Stage() {
  <canvas
    id="backdrop"
    aria-hidden="true"
    on.mount={ResizeObserver(_ => paint_backdrop(element)).observe(element)}
  ></canvas>
  <canvas
    id="action"
    role="img"
    aria-label="A coconut crab drags a saucepan round and round a sandy yard"
    on.mount={ResizeObserver(_ => fit_action(element)).observe(element)}
  ></canvas>
}
