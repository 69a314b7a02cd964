// Where the number of each chisel's cut goes, so that it can be read however crowded they are. All
// that's worked out here is in the canvas's pixels.
import math { pi }
import ./camera { Camera }
import ./layout { Layout }
import ./run { Run }
import ./vector { Area, Vector }

pub const badge_radius = 9.5

// A thread joins the badge to its `pin`, which is the end of its chisel's handle.
pub data Badge { piece: Int, number: Int, pin: Vector, center: Vector }

// The places to try, from the pin. The nearest come first, and of those, the ones toward the sky.
const offsets = [13.0, 20.0, 28.0, 38.0, 50.0, 64.0, 80.0, 100.0].flat_map(distance => {
  turns = [0, 1, -1, 2, -2, 3, -3, 4, -4, 5, -5, 6, -6, 7, -7, 8]
  turns.map(turn => Vector(distance, 0.0).turned(pi * F64(turn - 2) / 8.0))
})

// There's one for each chisel that's seen to cut. They keep off the chisels and the `taken` areas.
pub fn badges(
  layout: Layout,
  forecast: Run,
  camera: Camera,
  take taken: List<Area>,
) -> List<Badge> {
  var waiting = List<Badge>()
  for index, piece in layout.pieces {
    if piece.kind() != :chisel { continue }
    (tip, end) = piece.ends(layout.hill)
    pin = camera.to_pixel(end)
    taken.push(Area.around(camera.to_pixel(tip), pin, margin: 4.0 * camera.scale))
    number = layout.cut_number(index, forecast) else continue
    waiting.push(Badge { piece: index, number, pin, center: pin })
  }

  // Working downward lets the threads fan out without crossing.
  waiting.sort_by(badge => (badge.pin.y, badge.number))
  var board = Board {
    canvas: Area.around(Vector {}, camera.size),
    taken,
    pins: waiting.map(badge => badge.pin),
  }

  for badge in waiting { board.placed.push(board.best_place(badge)) }

  board.placed
}

data Board { canvas: Area, taken: List<Area>, pins: List<Vector>, placed: List<Badge> = [] }

// What can be wrong with a place, from the least harm to the most.
type Fault = nothing | tangles | misleads | hides_a_mark | off_the_canvas | hides_a_number

fn Board.best_place(self, badge: Badge) -> Badge {
  var best = badge, least = Fault.all.size
  for offset in offsets {
    trial = Badge { ..badge, center: badge.pin + offset }
    fault = @fault_of(trial)
    if fault == :nothing { return trial }
    if Int(fault) < least { (best, least) = (trial, Int(fault)) }
  }

  best
}

fn Board.fault_of(self, badge: Badge) -> Fault {
  area = Area.around(badge.center, badge.center, margin: badge_radius)
  if @placed.any(other => other.center.distance_to(badge.center) < 2.0 * badge_radius + 1.0) {
    :hides_a_number
  } else if @canvas.holds(Area.around(badge.pin, badge.pin)) and not @canvas.holds(area) {
    :off_the_canvas
  } else if @taken.any(mark => mark.overlaps(area)) {
    :hides_a_mark
  } else if @pins.any(pin => pin != badge.pin and badge.seems_pinned_to(pin)) {
    :misleads
  } else if @placed.any(other => badge.is_tangled_with(other)) {
    :tangles
  } else {
    :nothing
  }
}

// It's close beside another chisel's handle, or its thread runs over the end of that.
fn Badge.seems_pinned_to(self, pin: Vector) -> Bool {
  pin.distance_to(@center) < min(@pin.distance_to(@center), 22.0) or @thread_gap(pin) < 3.0
}

fn Badge.is_tangled_with(self, other: Badge) -> Bool {
  min(@thread_gap(other.center), other.thread_gap(@center)) < badge_radius + 1.0
    or (@divides(other) and other.divides(self))
}

fn Badge.thread_gap(self, point: Vector) -> F64 {
  @pin.toward(@center, point.share_along(@pin, @center).clamp(0.0, 1.0)).distance_to(point)
}

// Whether the other's thread has an end on each side of this one's line.
fn Badge.divides(self, other: Badge) -> Bool {
  thread = @center - @pin
  thread.cross(other.pin - @pin) * thread.cross(other.center - @pin) < 0.0
}
