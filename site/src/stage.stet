// Four canvases lie on top of each other. The backdrop and the roots are painted once, the stains
// once a bar, and the action on every frame. All are painted afresh if the browser loses them.
import browser
import ./hand
import ./picture/aim { aim_at }
import ./picture/blooms { Swatches }
import ./picture/brush { Brush }
import ./picture/scene
import ./picture/scenery
import ./picture/space { Camera, Point }
import ./picture/words { Words }
import ./player
import ./rules/lap

type Layer = backdrop | stains | roots | action

var canvases = Map<Layer, HTMLCanvasElement>()

// When its graphics restart, the browser takes each canvas away, and later gives it back blank.
var lost_layers = Set<Layer>()

var has_backdrop = false
var stain_brush: Brush? = none
var action_brush: Brush? = none
var swatches = Swatches()
var words = Words(Camera(1.0, 1.0))

// Where the mouse is, in pixels, while it's over the yard.
var pointer: Point? = none

fn brush_for(canvas: HTMLCanvasElement, most_density: F64 = 2.0) -> Brush? {
  camera = Camera(F64(max(canvas.client_width, 1)), F64(max(canvas.client_height, 1)))
  Brush.fitted_to(canvas, camera, min(window.device_pixel_ratio, most_density))
}

// Painting this on every frame would hold up the music, so it's stretched until a resize is over.
action paint_backdrop(canvas: HTMLCanvasElement) {
  restart if running

  if @has_backdrop { await sleep(300ms) }
  if brush_for(canvas) is some(fitted) { scenery.paint_backdrop(fitted) }
  @has_backdrop = true
}

fn paint_roots(canvas: HTMLCanvasElement) {
  if brush_for(canvas) is some(fitted) { scenery.paint_roots(fitted) }
}

fn fit_stains(canvas: HTMLCanvasElement) {
  // Watercolor is soft, so it needs no more pixels on a sharp screen.
  @stain_brush = brush_for(canvas, most_density: 1.0)
  draw_stains()
}

fn draw_stains() {
  if @stain_brush is some(fitted) { blooms.draw_settled(fitted, @swatches, player.show) }
}

task redraw_stains {
  restart on player.tick / lap.ticks_per_bar

  draw_stains()
}

fn fit_action(canvas: HTMLCanvasElement) {
  @action_brush = brush_for(canvas)
  if @action_brush is some(fitted) { @words.refit(fitted.camera) }
  draw_action()
}

fn draw_action() {
  fitted = @action_brush else return
  scene.draw(fitted, @swatches, player.show)
  @words.follow(player.show)
  @words.draw(fitted)
  if @pointer is some(pixel) {
    aim_at(pixel, fitted.camera, player.show).draw(fitted, hand.held, player.show.playhead())
  }
}

fn click_yard(event: PointerEvent) {
  fitted = @action_brush else return
  hand.act(aim_at(Point { x: event.x, y: event.y }, fitted.camera, player.show))
}

task redraw_action {
  restart on player.show.now, player.things, hand.held, @pointer

  draw_action()
}

fn paint(layer: Layer, canvas: HTMLCanvasElement) {
  match layer {
    :backdrop => paint_backdrop(canvas)
    :stains => fit_stains(canvas)
    :roots => paint_roots(canvas)
    :action => fit_action(canvas)
  }
}

fn keep_painted(layer: Layer, canvas: HTMLCanvasElement) {
  @canvases[layer] = canvas
  ResizeObserver(_ => paint(layer, canvas)).observe(canvas)
  canvas.on_contextlost(_ => {
    _ = @lost_layers.add(layer)
    player.set_has_picture(false)
  })

  canvas.on_contextrestored(_ => { _ = @lost_layers.swap_remove(layer) })
}

task restore_picture {
  run while not player.has_picture and @lost_layers.is_empty()

  // The swatches are canvases too.
  @swatches = Swatches()
  @has_backdrop = false
  for layer, canvas in @canvases { paint(layer, canvas) }

  // The frame that shows all this is a slow one, so the sound waits until it's over.
  for _ in 0..2 { _ = await Window.next_frame() }
  player.set_has_picture(true)
}

pub view Stage() {
  <canvas
    id="backdrop"
    role="img"
    aria-label="A coconut crab drags a saucepan round and round a sandy yard"
    on.mount={keep_painted(:backdrop, element)}
  ></canvas>
  <canvas id="stains" role="presentation" on.mount={keep_painted(:stains, element)}></canvas>

  // The pan rings on the roots, so the stains can't be allowed to bury them.
  <canvas id="roots" role="presentation" on.mount={keep_painted(:roots, element)}></canvas>

  // The strip offers the same drops to a keyboard or a screen reader.
  <canvas
    id="action"
    role="presentation"
    on.mount={keep_painted(:action, element)}
    on.click={click_yard(event)}
    on.pointermove={if not event.touch { @pointer = Point { x: event.x, y: event.y } }}
    on.pointerleave={@pointer = none}
  ></canvas>
}
