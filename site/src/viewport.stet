// The camera that the canvas is painted through.
import page
import extra/gestures { Motion }
import ./advice
import ./playback
import ./rules/camera { Camera }
import ./rules/framing { view_of_piece, view_of_step }
import ./rules/hills
import ./rules/vector { Area, Vector }
import ./workshop

// Stet's zoom buttons take no class from us, so they're found as what follows the canvas.
const zoom_buttons = "#hillside + *"

// Those buttons ask for this in place of a factor, when "Show all" is pressed.
const show_all = 0.0

// The player's own choice of view, on the canvas that it was made for. The canvas's height changes
// whenever the toolbar wraps, as it may for a roll, and that leaves this as it is.
var chosen = Camera.home(Vector(1.0, 1.0))
var canvas_size = Vector(1.0, 1.0)

// That view on the canvas as it is now. It's what's shown while adjusting.
live working_view = @chosen.resized(@canvas_size)

pub var shown = Camera.home(Vector(1.0, 1.0))

// What's to be brought into view. It waits for a frame, by when the canvas and the cards have their
// new sizes.
type Subject = millers_step | selected_piece
var wanted: Subject? = none

pub live can_zoom_in = zoomed(2.0).scale > @working_view.scale
pub live can_zoom_out = not @working_view.shows_all()

task start_each_hill_at_home {
  restart on workshop.hill

  @chosen = Camera.home(@canvas_size)
}

task reveal_each_new_step {
  restart on advice.current

  // The card's size depends on what it says.
  await next_draw()
  reveal_step()
}

pub fn reveal_step() {
  if advice.step is not none { @wanted = :millers_step }
}

pub fn reveal_selected() {
  if workshop.selected is not none { @wanted = :selected_piece }
}

fn view_of(subject: Subject) -> Camera? {
  match subject {
    :millers_step => view_of_step(@working_view, workshop.hill, try advice.step, covers())
    :selected_piece =>
      view_of_piece(@working_view, workshop.hill, try workshop.selected_piece, covers())
  }
}

// Where the cards and the zoom buttons are, in the canvas's pixels.
fn covers() -> List<Area> {
  canvas = page.rect("#hillside") else return []
  [".report", ".stone-card", zoom_buttons].filter_map(selector => page.rect(selector)).map(box => {
    corner = Vector(box.x - canvas.x, box.y - canvas.y)
    Area.around(corner, corner + Vector(box.width, box.height))
  })
}

pub fn advance(size: Vector, seconds: F64) {
  if size != @canvas_size { resize(size) }
  if playback.phase == :adjusting and @wanted is some(subject) {
    if view_of(subject) is some(found) { @chosen = found }
    @wanted = none
  }

  @shown = @shown.toward(target(), 1.0 - (-6.0 * seconds).exp())
}

fn resize(size: Vector) {
  is_new_width = size.x != @canvas_size.x
  @canvas_size = size

  // The miller's step may be lost from a view that was chosen for another canvas. But a height that
  // changes for a roll, and changes back after it, has to leave the view alone.
  if is_new_width or (playback.phase == :adjusting and size != @chosen.size) { reveal_step() }
  if is_new_width {
    @chosen = Camera.home(size)
    @shown = target()
  }
}

fn target() -> Camera {
  stone = workshop.run.frame_at(playback.time).pose.origin
  match playback.phase {
    :adjusting => @working_view
    :rolling | :ended => @working_view.looking_at(stone, @working_view.scale)
    :replaying | :paused => Camera.close_up(@canvas_size, stone)
  }
}

pub fn follow(motion: Motion) {
  if playback.phase != :adjusting { return }
  to = Vector(motion.x, motion.y)
  @chosen = @shown.dragged(to - Vector(motion.dx, motion.dy), to, motion.scale)
  @shown = @chosen
}

pub fn zoom(factor: F64) {
  @chosen = if factor == show_all { @working_view.widest(zoom_center()) } else { zoomed(factor) }
}

fn zoomed(factor: F64) -> Camera {
  @working_view.looking_at(zoom_center(), @working_view.scale * factor)
}

// Zooming closes in on the selected piece, or else on the track, and never on bare sky or earth.
fn zoom_center() -> Vector {
  if workshop.selected_piece is some(piece) { return piece.middle(workshop.hill) }
  brink = F64(hills.brink)
  shows_brink = @working_view.has_well_in_view(Vector(brink, 0.0))
  x = if shows_brink { brink + 200.0 } else { @working_view.center.x }
  workshop.hill.ground().point_at(x) - Vector(0.0, 50.0)
}
