// What a mouse or a finger does on the hillside.
import extra/gestures
import widgets/toasts
import ./playback
import ./rules/grip { Grip, grip_at }
import ./rules/piece { Piece, chisel_at }
import ./rules/vector { Vector }
import ./viewport
import ./workshop

var pointers = gestures.Pointers.new()

// Whether the press began on an empty spot, while pieces could be set.
var may_set_chisel = false

// The pixel that the mouse is resting on.
var hover: Vector? = none

pub live is_over_piece = @hover is some(pixel) and grip_under(pixel, false) is not none

// The chisel that a click would set.
pub live ghost: Piece? = if @hover is some(pixel) and not @is_over_piece {
  chisel_under(pixel)
} else {
  none
}

fn pixel_of(event: PointerEvent) -> Vector { Vector(event.x, event.y) }

fn grip_under(pixel: Vector, is_finger: Bool) -> Grip? {
  reach = (if is_finger { 20.0 } else { 6.0 }) / viewport.shown.scale + 4.0
  grip_at(workshop.layout, viewport.shown.to_world(pixel), reach)
}

fn chisel_under(pixel: Vector) -> Piece? {
  chisel = chisel_at(viewport.shown.to_world(pixel))
  if chisel.is_allowed(workshop.hill) { chisel } else { none }
}

pub fn press(event: PointerEvent) {
  // On a Mac, a click with Ctrl opens a menu, and its release is never heard.
  if event.button != 0 or event.ctrl { return }
  @pointers.press(event)
  @hover = none
  if @pointers.count() > 1 {
    workshop.let_go()
  } else if playback.phase == :adjusting
      and grip_under(pixel_of(event), event.touch) is some(held) {
    workshop.pick_up(held, viewport.shown.to_world(pixel_of(event)))
  }

  @may_set_chisel = playback.phase == :adjusting and not workshop.is_dragging
}

pub fn move(event: PointerEvent) {
  motion = @pointers.move(event)
  if @pointers.count() == 0 and not event.touch { @hover = pixel_of(event) }
  if not workshop.is_dragging {
    if motion is some(pan) { viewport.follow(pan) }
  } else if motion is not none or not event.touch {
    // A finger wobbles as it taps, but a mouse's smallest move is meant.
    workshop.drag_to(viewport.shown.to_world(pixel_of(event)))
  }
}

pub fn turn_wheel(event: PointerEvent) {
  event.prevent_default()
  viewport.follow(gestures.wheel(event, always_zooms: true))
}

pub fn lift(event: PointerEvent) {
  is_tap = @pointers.lift(event)
  if workshop.is_dragging {
    workshop.drop()
  } else if is_tap and playback.phase == :ended {
    playback.adjust()
  } else if is_tap and playback.phase == :adjusting and @may_set_chisel {
    set_chisel(pixel_of(event))
  }
}

pub fn cancel(event: PointerEvent) {
  @pointers.cancel(event)
  workshop.let_go()
}

pub fn leave() { @hover = none }

fn set_chisel(pixel: Vector) {
  workshop.let_go()
  chisel = chisel_under(pixel) else return
  if not workshop.place(chisel) { toasts.show("Every chisel is in use. Drag one to move it.") }
}
