// Four canvases lie on top of each other. The backdrop and the roots are painted once, the stains
// once a bar, and the action on every frame. All are painted afresh if the browser loses them.
import browser
import ./hand
import ./picture/aim { aim_at }
import ./picture/blooms { Swatches }
import ./picture/brush { Brush }
import ./picture/scene
import ./picture/scenery
import ./picture/space { Camera }
import ./picture/words { Words }
import ./player
import ./rules/lap

pub type Canvas = backdrop | stains | roots | action

// When its graphics restart, the browser takes each canvas away, and later gives it back blank. The
// picture is restarting from the first loss until it has all been painted again.
type Graphics = whole | restarting(still_lost: Set<Canvas>)

// This is all that a restart spoils, and so all that it resets.
data Paintwork {
  // These are canvases too, so they come back blank.
  swatches: Swatches,
  // A blank backdrop has nothing to stretch, so it's painted without waiting.
  has_backdrop: Bool = false,
  // A canvas that comes back has forgotten how its brush was fitted to it.
  stain_brush: Brush? = none,
  action_brush: Brush? = none,
}

fn Paintwork.new() -> Paintwork { Paintwork { swatches: Swatches() } }

var graphics = Graphics.whole
var paintwork = Paintwork()

// These outlast a restart. The elements are the same ones, and each word keeps its room.
var elements = Map<Canvas, HTMLCanvasElement>()
var words = Words(Camera(1.0, 1.0))

pub live are_whole = @graphics is :whole

// How the yard is being seen, once it has been drawn.
pub fn camera() -> Camera? { @paintwork.action_brush?.camera }

pub fn keep_painted(canvas: Canvas, element: HTMLCanvasElement) {
  @elements[canvas] = element
  ResizeObserver(_ => paint(canvas, element)).observe(element)
  element.on_contextlost(_ => lose(canvas))
  element.on_contextrestored(_ => regain(canvas))
}

fn lose(canvas: Canvas) {
  if @graphics is :whole { @graphics = :restarting(Set()) }
  if edit @graphics is :restarting(still_lost) { _ = still_lost.add(canvas) }
}

fn regain(canvas: Canvas) {
  if edit @graphics is :restarting(still_lost) { _ = still_lost.swap_remove(canvas) }
}

task finish_restart {
  run while @graphics is :restarting(still_lost) and still_lost.is_empty()

  @paintwork = Paintwork()
  for canvas, element in @elements { paint(canvas, element) }

  // The frame that shows all this is a slow one, so the sound waits until it's over.
  for _ in 0..2 { _ = await Window.next_frame() }
  @graphics = :whole
}

fn paint(canvas: Canvas, element: HTMLCanvasElement) {
  match canvas {
    :backdrop => paint_backdrop(element)
    :stains => fit_stains(element)
    :roots => paint_roots(element)
    :action => fit_action(element)
  }
}

fn brush_for(element: HTMLCanvasElement, most_density: F64 = 2.0) -> Brush? {
  (width, height) = (max(element.client_width, 1), max(element.client_height, 1))
  density = min(window.device_pixel_ratio, most_density)
  Brush.fitted_to(element, Camera(F64(width), F64(height)), density)
}

// Painting this on every frame would hold up the music, so it's stretched until a resize is over.
action paint_backdrop(element: HTMLCanvasElement) {
  restart if running

  if @paintwork.has_backdrop { await sleep(300ms) }
  if brush_for(element) is some(fitted) { scenery.paint_backdrop(fitted) }
  @paintwork.has_backdrop = true
}

fn paint_roots(element: HTMLCanvasElement) {
  if brush_for(element) is some(fitted) { scenery.paint_roots(fitted) }
}

fn fit_stains(element: HTMLCanvasElement) {
  // Watercolor is soft, so it needs no more pixels on a sharp screen.
  @paintwork.stain_brush = brush_for(element, most_density: 1.0)
  draw_stains()
}

fn draw_stains() {
  fitted = @paintwork.stain_brush else return
  blooms.draw_settled(fitted, @paintwork.swatches, player.show)
}

task redraw_stains {
  restart on player.tick / lap.ticks_per_bar

  draw_stains()
}

fn fit_action(element: HTMLCanvasElement) {
  @paintwork.action_brush = brush_for(element)
  if @paintwork.action_brush is some(fitted) { @words.refit(fitted.camera) }
  draw_action()
}

fn draw_action() {
  fitted = @paintwork.action_brush else return
  scene.draw(fitted, @paintwork.swatches, player.show)
  @words.follow(player.show)
  @words.draw(fitted)
  if hand.pointer is some(pixel) {
    aim_at(pixel, fitted.camera, player.show).draw(fitted, hand.held, player.show.playhead())
  }
}

task redraw_action {
  restart on player.show.now, player.things, hand.held, hand.pointer

  draw_action()
}
