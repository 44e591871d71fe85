// The yard on the page, and the pointer over it. canvases.stet keeps it painted.
import browser
import ./canvases { keep_painted }
import ./hand
import ./picture/aim { aim_at }
import ./picture/space { Point }
import ./player

fn click_yard(event: PointerEvent) {
  camera = canvases.camera() else return
  hand.act(aim_at(Point { x: event.x, y: event.y }, camera, player.show))
}

pub view Stage() {
  <canvas
    id="backdrop"
    role="img"
    aria-label="A coconut crab drags a saucepan round and round a sandy yard"
    on.mount={keep_painted(:backdrop, element)}
  ></canvas>
  <canvas id="stains" role="presentation" on.mount={keep_painted(:stains, element)}></canvas>

  // The pan rings on the roots, so the stains can't be allowed to bury them.
  <canvas id="roots" role="presentation" on.mount={keep_painted(:roots, element)}></canvas>

  // The strip offers the same drops to a keyboard or a screen reader.
  <canvas
    id="action"
    role="presentation"
    on.mount={keep_painted(:action, element)}
    on.click={click_yard(event)}
    on.pointermove={if not event.touch { hand.point_at(Point { x: event.x, y: event.y }) }}
    on.pointerleave={hand.point_at(none)}
  ></canvas>
}
