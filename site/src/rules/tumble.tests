import ./balance { Balance }
import ./ground { Ground }
import ./hills { Hill }
import ./layout { Layout }
import ./run { Frame, Run }
import ./stone { Stone }
import ./vector { Vector }

// A ledge, then 600 units of slope, and then level ground as far as the mill.
fn slope(degrees: F64, chisels: List<Vector> = [], mill: F64 = 800.0) -> Course {
  drop = 600.0 * degrees.to_radians().tan()
  points: List<Vector> = [Vector(-500.0, 0.0), Vector {}, Vector(600.0, drop), Vector(3000.0, drop)]
  Course { ground: Ground { points }, chisels, brink: 0.0, mill }
}

test "on a gentle slope, the square rocks back and settles on its ledge again" {
  trip = roll(slope(10.0))
  expect trip.score() is none and trip.frames.any(frame => frame.spin < 0.0)
  expect trip.last().pose.angle.to_degrees().is_near(0.0, 0.3)
}

test "the square tumbles down a steep slope, and stops on the level" {
  expect roll(slope(32.0, mill: 550.0)).score() == 1000
  expect 550.0 < roll(slope(32.0)).last().pose.origin.x < 750.0
}

test "a chisel cuts once, and one that's out of reach never does" {
  trip = roll(slope(32.0, chisels: [Vector(200.0, -200.0), Vector(200.0, 10.0)]))
  expect trip.cuts.map(cut => cut.chisel) == [1]
  expect trip.stone_at(0.0).sides() == 4 and trip.stone_at(trip.duration()).sides() == 5
}

// Rough ground, with anything from a cliff to a wall, and chisels at any height above it.
fn rough(steps: [(u8, u8)], tips: [(u8, u8)]) -> Course {
  var points: List<Vector> = [Vector(-500.0, 0.0), Vector {}, Vector(300.0, 200.0)]
  for (across, down) in steps {
    points.push(points[points.size - 1] + Vector(F64(across) + 1.0, F64(down) - 80.0))
  }

  end = points[points.size - 1]
  points.push(end + Vector(1000.0, 0.0))
  surface = Ground { points }
  chisels = tips[..min(tips.size, 12)].map(((x, height)) => {
    surface.point_at(40.0 + 2.0 * F64(x)) - Vector(0.0, F64(height) * 0.6)
  })

  Course { ground: surface, chisels, brink: 0.0, mill: end.x + 200.0 }
}

fn energy(shape: Stone, frame: Frame) -> F64 {
  inertia = Balance.of(shape, frame.pose, frame.pivot, :onward).inertia
  inertia * frame.spin * frame.spin / 2.0 - 1500.0 * frame.pose.place(shape.center).y
}

fn expect_sound_physics(course: Course) {
  trip = roll(course)
  furthest = trip.frames.max_by(frame => frame.pose.origin.x) else panic("there are no frames")
  expect trip.duration() - furthest.time < 20.0
  for i in 1..trip.frames.size {
    (earlier, frame) = (trip.frames[i - 1], trip.frames[i])
    shape = trip.stone_at(frame.time)
    corners = shape.corners.map(corner => frame.pose.place(corner))
    expect corners.all(corner => corner.y < course.ground.y_at(corner.x) + 0.01)
    expect frame.pivot.y.is_near(course.ground.y_at(frame.pivot.x), 0.01)
    if trip.cuts.any(cut => cut.frame.time == frame.time) { continue }
    expect energy(shape, frame) <= energy(shape, earlier) + 0.01
  }

  // Each cut starts at its chisel's tip, to a hundredth of a side. None is longer than the block's
  // diagonal of 125.
  for number, cut in trip.cuts {
    tip = course.chisels[cut.chisel]
    expect cut.chip.any(point => cut.frame.pose.place(point).distance_to(tip) < 1.25)
    expect cut.rest.sides() == 5 + number
  }
}

test "the stone stays on top of any ground, and never gains energy" (
  steps: List<(u8, u8)>,
  tips: List<(u8, u8)>,
) {
  set_time_limit(120s)
  expect_sound_physics(rough(steps, tips))
}

test "a trip ends when the stone is wedged against a wall" {
  wall: List<(u8, u8)> = [(21, 29), (14, 21), (9, 5), (24, 8)]
  tips: List<(u8, u8)> = [
    (21, 24), (18, 7), (128, 25), (3, 8), (20, 25), (29, 16), (0, 26), (2, 23), (0, 3), (25, 7),
    (21, 20), (100, 4),
  ]
  trip = roll(rough(wall, tips))
  expect not trip.has_arrived and trip.last().spin.abs() < 1e-6 and trip.duration() < 5.0
}

test "a stone that's left rocking on a short side soon settles" {
  expect_sound_physics(rough([], [(95, 0), (8, 92), (156, 2), (0, 0), (138, 85)]))
}

test "the same holds on the real hills, under ramps that may cross" (
  hill: Hill,
  ramps: List<(u8, u8)>,
  tips: List<(u8, u8)>,
) {
  set_time_limit(120s)
  var set_out = Layout(hill)
  for (x, span) in ramps {
    _ = set_out.add(:ramp(240 + 4 * Int(x), 300 + 4 * Int(x) + span))
  }

  for (x, depth) in tips {
    _ = set_out.add(:chisel(240 + 2 * Int(x), Int(x) + Int(depth) / 2 - 110))
  }

  expect_sound_physics(set_out.course())
}
