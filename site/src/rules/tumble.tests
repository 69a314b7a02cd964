import ./balance { Balance }
import ./ground { Ground }
import ./hills { Hill }
import ./layout { Layout }
import ./piece { Piece }
import ./run { Frame, Run, stone_after }
import ./samples { last_hills_chisels, scattered }
import ./stone { Stone }
import ./vector { Vector }

// A ledge, then 600 units of slope, and then level ground as far as the mill.
fn slope(degrees: F64, chisels: List<Vector> = [], mill: F64 = 800.0) -> Course {
  drop = 600.0 * degrees.to_radians().tan()
  points: List<Vector> = [Vector(-500.0, 0.0), Vector {}, Vector(600.0, drop), Vector(3000.0, drop)]
  Course { ground: Ground { points }, chisels, brink: 0.0, mill }
}

test "on a gentle slope, the square rocks back and settles on its ledge again" {
  trip = roll(slope(10.0))
  expect trip.score() is none and trip.frames.any(frame => frame.spin < 0.0)
  expect trip.last().pose.angle.to_degrees().is_near(0.0, 0.3)
}

test "the square tumbles down a steep slope, and stops on the level" {
  expect roll(slope(32.0, mill: 550.0)).score() == 1000
  expect 550.0 < roll(slope(32.0)).last().pose.origin.x < 750.0
}

test "a chisel cuts once, and one that's out of reach never does" {
  trip = roll(slope(32.0, chisels: [Vector(200.0, -200.0), Vector(200.0, 10.0)]))
  expect trip.cuts.map(cut => cut.chisel) == [1]
  expect trip.stone_at(0.0).sides() == 4 and trip.stone_at(trip.duration()).sides() == 5
}

test "a chisel that a corner barely reaches takes it, and one that's a hair further doesn't" {
  // The block turns about the brink, and its top rear corner starts 57.7 behind that and 88 above.
  corner = Vector(-57.7, -88.0).turned(each(0.11, 0.3, 0.456))
  grazed = roll(slope(32.0, chisels: [corner * 0.99999]))
  expect grazed.cuts.map(cut => cut.chip[1]) == [Stone.block().corners[0]]
  expect roll(slope(32.0, chisels: [corner * 1.00001])).cuts.is_empty()
}

test "a chisel behind the block takes a corner as it rocks back" {
  course = slope(10.0, chisels: [Vector(-58.0, -80.0)])
  cuts = roll(course).cuts
  expect cuts.map(cut => cut.chip[1]) == [Stone.block().corners[0]] and cuts[0].frame.spin < 0.0
  expect_sound_physics(course)
}

test "a cut that takes a 32nd of the stone takes a 32nd of its spin" {
  steps = steps_of(Layout(:bank, [:chisel(255, -48)]).roll())
  cut = steps.first_where(step => step.cuts_made == 1) else panic("it was missed")
  expect cut.from.spin > 1.0 and cut.to.spin.is_near(cut.from.spin * 31.0 / 32.0, 1e-9)
}

// Rough ground, with anything from a cliff to a wall, and chisels at any height above it.
fn rough(steps: [(u8, u8)], tips: [(u8, u8)]) -> Course {
  var points: List<Vector> = [Vector(-500.0, 0.0), Vector {}, Vector(300.0, 200.0)]
  for (across, down) in steps {
    points.push(points[points.size - 1] + Vector(F64(across) + 1.0, F64(down) - 80.0))
  }

  end = points[points.size - 1]
  points.push(end + Vector(1000.0, 0.0))
  surface = Ground { points }
  chisels = tips[..min(tips.size, 12)].map(((x, height)) => {
    surface.point_at(40.0 + 2.0 * F64(x)) - Vector(0.0, F64(height) * 0.6)
  })

  Course { ground: surface, chisels, brink: 0.0, mill: end.x + 200.0 }
}

fn energy(shape: Stone, frame: Frame) -> F64 {
  inertia = Balance.of(shape, frame.pose, frame.pivot, :onward).inertia
  inertia * frame.spin * frame.spin / 2.0 - 1500.0 * frame.pose.place(shape.center).y
}

// From one frame to the next that differs, with the number of cuts at each end.
data Step { from: Frame, to: Frame, cuts_before: Int, cuts_made: Int }

fn steps_of(trip: Run) -> List<Step> {
  var steps = List<Step>(), cuts_made = 0
  for i in 1..trip.frames.size {
    (from, to, cuts_before) = (trip.frames[i - 1], trip.frames[i], cuts_made)
    if from == to { continue }
    while trip.cuts.get(cuts_made)?.frame == from { cuts_made += 1 }

    steps.push(Step { from, to, cuts_before, cuts_made })
  }

  expect cuts_made == trip.cuts.size
  steps
}

fn expect_fair_energy(trip: Run, step: Step) {
  (from, to, shape) = (step.from, step.to, stone_after(trip.cuts[..step.cuts_made]))
  expect energy(shape, to) <= energy(shape, from) + 0.01

  // Only a landing or a cut loses any. So a swing goes by the present shape, and the stone never
  // turns back while it has spin left.
  whole = stone_after(trip.cuts[..step.cuts_before])
  if to.pose != from.pose or (to.pivot == from.pivot and shape.area == whole.area) {
    expect energy(shape, to) >= energy(shape, from) - 0.01
  }

  // A cut doesn't move the stone, and takes as large a share of its spin as of its weight. One
  // that has no spin to take leaves the frame as it was, so then this step is what came next.
  if shape.area != whole.area and from.spin != 0.0 {
    expect to.pose == from.pose and to.pivot == from.pivot and to.spin.abs() <= from.spin.abs()
    expect (to.spin * whole.area).is_near(from.spin * shape.area, 1e-6)
  }

  // The verdict is proved only in this range.
  expect Balance.of(shape, to.pose, to.pivot, :onward).is_in_range(to.spin.abs())
}

// This is negative for a point that's outside. A side that's too short to have a direction is left
// out, which can only make the stone larger.
fn depth_inside(corners: [Vector], point: Vector) -> F64 {
  var depth = F64.infinity()
  for i, start in corners {
    face = corners[(i + 1) % corners.size] - start
    if face.length() > 1e-6 {
      depth = min(depth, face.cross(point - start) / face.length())
    }
  }

  depth
}

// Either the tip ends up inside the stone, or a corner swings right over it between the two frames.
fn runs_into(trip: Run, step: Step, tip: Vector) -> Bool {
  corners = stone_after(trip.cuts[..step.cuts_made]).corners
  arm = tip - step.to.pivot
  depth_inside(corners.map(corner => step.to.pose.place(corner)), tip) > 1e-4
    or corners.any(corner => {
      was = step.from.pose.place(corner) - step.to.pivot
      now = step.to.pose.place(corner) - step.to.pivot
      passes = arm.dot(now) > 0.0 and arm.cross(was) * arm.cross(now) < -1e-6
      passes and now.length() > arm.length() + 1e-4
    })
}

fn expect_sound_physics(course: Course) {
  trip = roll(course)
  furthest = trip.frames.max_by(frame => frame.pose.origin.x) else panic("there are no frames")
  expect trip.duration() - furthest.time < 20.0
  for frame in trip.frames {
    shape = trip.stone_at(frame.time)
    corners = shape.corners.map(corner => frame.pose.place(corner))
    expect corners.all(corner => corner.y < course.ground.y_at(corner.x) + 0.01)
    expect frame.pivot.y.is_near(course.ground.y_at(frame.pivot.x), 0.01)
    expect course.ground.points.all(crest => depth_inside(corners, crest) < 0.01)
  }

  for step in steps_of(trip) {
    expect_fair_energy(trip, step)
    for chisel, tip in course.chisels {
      is_sharp = not trip.cuts[..step.cuts_made].any(cut => cut.chisel == chisel)
      if is_sharp { expect not runs_into(trip, step, tip) }
    }
  }

  // Each cut starts at its chisel's tip, to a hundredth of a side. None is longer than the block's
  // diagonal of 125.
  for number, cut in trip.cuts {
    tip = course.chisels[cut.chisel]
    expect cut.chip.any(point => cut.frame.pose.place(point).distance_to(tip) < 1.25)
    expect cut.rest.sides() == 5 + number
  }

  left = 1000 - trip.cuts.sum(cut => cut.kilograms)
  expect trip.score() == if furthest.pose.origin.x >= course.mill { some(left) } else { none }
}

test "the stone stays on top of any ground, and never gains energy" (
  steps: List<(u8, u8)>,
  tips: List<(u8, u8)>,
) {
  set_time_limit(120s)
  expect_sound_physics(rough(steps, tips))
}

test "a trip ends when the stone is wedged against a wall" {
  wall: List<(u8, u8)> = [(21, 29), (14, 21), (9, 5), (24, 8)]
  tips: List<(u8, u8)> = [
    (21, 24), (18, 7), (128, 25), (3, 8), (20, 25), (29, 16), (0, 26), (2, 23), (0, 3), (25, 7),
    (21, 20), (100, 4),
  ]
  trip = roll(rough(wall, tips))
  expect not trip.has_arrived and trip.last().spin.abs() < 1e-6 and trip.duration() < 5.0
}

test "a stone that's left rocking on a short side soon settles" {
  expect_sound_physics(rough([], [(95, 0), (8, 92), (156, 2), (0, 0), (138, 85)]))
}

test "the same holds on the real hills, under ramps that may cross" (
  hill: Hill,
  ramps: List<(u8, u8)>,
  tips: List<(u8, u8)>,
) {
  set_time_limit(120s)
  expect_sound_physics(scattered(hill, ramps, tips).course())
}

// Each chisel of a heap meets the corner that the last one left, so the sides get very short.
test "the same holds when the chisels are in a heap" (across: u8, up: u8, offsets: List<u8>) {
  set_time_limit(120s)
  x = 240 + 2 * Int(across)
  y = Hill.rise.ground().y_at(F64(x)).to_int_clamped() - 30 - Int(up) % 100
  heap = List.filled_by(12, i => {
    offset = Int(offsets.get(i) else 0)
    Piece.chisel(x + offset % 3, y - offset / 3 % 3)
  })

  expect_sound_physics(Layout(:rise, heap).course())
}

// Of some 95,000 places for a heap of twelve, this one leaves the shortest side.
test "the same holds for a stone with a side of a ten-billionth" {
  set_out = Layout(:rise, List.filled(12, Piece.chisel(385, 56)))
  shape = stone_after(set_out.roll().cuts)
  sides = List.filled_by(16, i => shape.corners[i].distance_to(shape.corner_after(i)))
  expect 1e-10 < (sides.min() else 0.0) < 2e-10
  expect_sound_physics(set_out.course())
}

test "the same holds for a round stone that climbs out of a bowl and tumbles back in" {
  hillside = Layout(:rise, last_hills_chisels()).course()
  bowl = [Vector(1000.0, 440.0), Vector(1100.0, 440.0), Vector(1200.0, 415.0), Vector(2000.0, 50.0)]
  course = Course { ..hillside, ground: Ground { points: hillside.ground.points[..4] + bowl } }

  // It turns back through more than a right angle, so it gets over corners that way too.
  trip = roll(course)
  expect trip.frames.any(frame => frame.pose.angle > trip.last().pose.angle + 1.6)
  expect_sound_physics(course)
}
