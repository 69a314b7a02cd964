// The canvas, and the loop that paints it.
import browser
import extra/zoomable/buttons
import ./art/pen { Pen }
import ./hand
import ./keyboard
import ./playback
import ./rules/camera { Camera }
import ./rules/vector { Vector }
import ./scene
import ./viewport
import ./workshop

pub view Stage() {
  <canvas
    id="hillside"
    tabindex="0"
    role="img"
    aria-label="The hillside"
    class.can-grab={playback.phase == :adjusting and hand.is_over_piece}
    class.grabbing={workshop.is_dragging}
    on.pointerdown={hand.press(event)}
    on.pointermove={hand.move(event)}
    on.pointerup={hand.lift(event)}
    on.pointercancel={hand.cancel(event)}
    on.pointerleave={hand.leave()}
    on.wheel={hand.turn_wheel(event)}
    on.keydown={keyboard.look_around(event)}
    on.mount={await animate(element)}
  ></canvas>

  // viewport.stet counts on these coming straight after the canvas.
  if playback.phase == :adjusting {
    <buttons.Buttons
      can_zoom_in={viewport.can_zoom_in}
      can_zoom_out={viewport.can_zoom_out}
      on.zoom={viewport.zoom(value)}
    />
  }
}

fn animate(canvas: HTMLCanvasElement) {
  pen = Pen { context: canvas.get_context("2d") else return }
  var last_frame = await Window.next_frame()
  loop {
    now = await Window.next_frame()

    // A hidden tab gets no frames, so a long gap counts as a short one.
    seconds = min(now - last_frame, 250.0) / 1000.0
    last_frame = now
    playback.advance(seconds)
    size = Vector(F64(max(canvas.client_width, 1)), F64(max(canvas.client_height, 1)))
    viewport.advance(size, seconds)
    set_up_canvas(pen, viewport.shown)
    is_still = Window.matches_media("(prefers-reduced-motion: reduce)")
    scene.draw(pen, if is_still { 0.0 } else { now / 1000.0 })
  }
}

// Gives the canvas a pixel for each of the screen's, and has the pen draw in the world's units.
fn set_up_canvas(pen: Pen, camera: Camera) {
  canvas = pen.context.canvas
  density = min(window.device_pixel_ratio, 2.0)
  width = (camera.size.x * density).round().to_int_clamped()
  height = (camera.size.y * density).round().to_int_clamped()
  if canvas.width != width { canvas.width = width }
  if canvas.height != height { canvas.height = height }

  (scale, origin) = (camera.scale * density, camera.to_pixel(Vector {}) * density)
  pen.context.set_transform(scale, 0, 0, scale, origin.x, origin.y)
  pen.context.line_cap = :round
  pen.context.line_join = :round
}
