// The camera that the canvas is painted through.
import page
import extra/gestures { Motion }
import ./advice
import ./playback
import ./rules/camera { Camera }
import ./rules/grip { ends, extent }
import ./rules/hills
import ./rules/vector { Area, Vector }
import ./workshop

// The player's own choice of view, which comes back after each roll.
var chosen = Camera.home(Vector(1.0, 1.0))
pub var shown = Camera.home(Vector(1.0, 1.0))

// This waits for the next frame, by when the canvas and the cards have their new sizes.
var is_selected_wanted = false

pub live can_zoom_in = zoomed(2.0).scale > @chosen.scale
pub live can_zoom_out = not @chosen.shows_all()

task start_each_hill_at_home {
  restart on workshop.hill

  @chosen = Camera.home(@chosen.size)
}

live canvas_size = @chosen.size

task reveal_the_millers_step {
  run while playback.phase == :planning
  restart on advice.current, @canvas_size

  step = advice.step else return
  places = step.pieces().map(piece => {
    (start, end) = ends(workshop.layout, piece)
    Area.around(start, end, margin: 10.0)
  })

  // The card's size depends on what it says.
  await next_draw()
  @chosen = @chosen.showing(places, covers())
}

// Where the cards and the zoom buttons are, in the canvas's pixels.
fn covers() -> List<Area> {
  canvas = page.rect("#hillside") else return []
  [".report", ".stone-card", "#hillside + *"]
    .filter_map(selector => page.rect(selector))
    .map(box => {
      corner = Vector(box.x - canvas.x, box.y - canvas.y)
      Area.around(corner, corner + Vector(box.width, box.height))
    })
}

pub fn advance(size: Vector, seconds: F64) {
  if size != @chosen.size { resize(size) }
  if @is_selected_wanted and workshop.selected is some(index) {
    @chosen = @chosen.uncovering(extent(workshop.layout, workshop.layout.pieces[index]), covers())
  }

  @is_selected_wanted = false
  @shown = @shown.toward(target(), 1.0 - (-6.0 * seconds).exp())
}

// The height alone changes when the toolbar wraps, and that shouldn't lose the player's place.
fn resize(size: Vector) {
  is_same_width = size.x == @chosen.size.x
  home = Camera.home(size)
  @chosen = if is_same_width and @can_zoom_out {
    home.aimed(@chosen.center, @chosen.scale)
  } else {
    home
  }

  if not is_same_width { @shown = target() }
}

fn target() -> Camera {
  stone = workshop.run.frame_at(playback.time).pose.origin
  match playback.phase {
    :planning => @chosen
    :rolling | :ended => @chosen.aimed(stone, @chosen.scale)
    :replaying | :paused => Camera.close_up(@chosen.size, stone)
  }
}

pub fn follow(motion: Motion) {
  if playback.phase != :planning { return }
  to = Vector(motion.x, motion.y)
  @chosen = @shown.dragged(to - Vector(motion.dx, motion.dy), to, motion.scale)
  @shown = @chosen
}

pub fn zoom(factor: F64) { @chosen = zoomed(factor) }

// Zooming closes in on the selected piece, or else on the track, and never on bare sky or earth.
fn zoomed(factor: F64) -> Camera {
  brink = F64(hills.brink)
  x = if @chosen.shows(Vector(brink, 0.0)) { brink + 200.0 } else { @chosen.center.x }
  track = workshop.hill.ground().point_at(x) - Vector(0.0, 50.0)
  @chosen.aimed(selected_place() else track, @chosen.scale * factor)
}

pub fn reveal_selected() { @is_selected_wanted = workshop.selected is not none }

fn selected_place() -> Vector? {
  (start, end) = ends(workshop.layout, workshop.layout.pieces[try workshop.selected])
  start.toward(end, 0.5)
}
