// The canvas that fills the window.
import browser
import ./draw/camera { Camera }
import ./draw/scene
import ./controls
import ./game
import ./rules/vector { Vector }

// Every canvas starts out blank, and the browser hands one back blank after its graphics are reset.
var is_wiped = true

pub view Sea() {
  // Each reef gets a new canvas, and so a new seabed.
  <canvas
    id="sea"
    key={game.waters.name}
    role="img"
    aria-label="The canoe, its kite and the lure, on {game.waters.name}"
    on.pointerdown={controls.press_water(event)}
    on.pointermove={controls.drag_water(event)}
    on.pointerup={controls.release_pointer(event)}
    on.pointercancel={controls.release_pointer(event)}
    on.contextmenu={event.prevent_default()}
    on.mount={await keep_painted(element)}
  ></canvas>
}

fn keep_painted(canvas: HTMLCanvasElement) {
  pen = canvas.get_context("2d") else return
  var scenery = scene.Scenery(game.waters)
  @is_wiped = true
  for one in [canvas] + scenery.canvases() { one.on_contextrestored(_ => @is_wiped = true) }

  var painted: (Camera, Duration)? = none
  loop {
    _ = await Window.next_frame()
    if @is_wiped {
      scenery.refresh(pen)
      painted = none
      @is_wiped = false
    }

    lens = current_camera()
    if painted == (lens, game.trip.time) { continue }

    sharpness = min(window.device_pixel_ratio, 2.0)
    resize(canvas, lens.width * sharpness, lens.height * sharpness)
    pen.set_transform(sharpness, 0, 0, sharpness, 0, 0)
    scene.paint(pen, lens, game.trip, game.ghost_now, scenery)
    painted = (lens, game.trip.time)
  }
}

// The first screen's card covers the left of the window, or the bottom of a narrow one, so the
// camera makes room for it. These sizes go with shore.css.
fn current_camera() -> Camera {
  lens = camera.in_window(game.trip)
  if game.phase != :ashore { return lens }
  shift = if lens.width > 700.0 { Vector { x: -200.0 } } else { Vector { y: 310.0 } }
  Camera { ..lens, center: lens.center + shift / lens.scale }
}

// Setting a canvas's size wipes it, even if the size is the same.
fn resize(canvas: HTMLCanvasElement, width: F64, height: F64) {
  (columns, rows) = (width.to_int_clamped(), height.to_int_clamped())
  if canvas.width != columns { canvas.width = columns }
  if canvas.height != rows { canvas.height = rows }
}
