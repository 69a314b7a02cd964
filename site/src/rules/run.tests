import math { pi }
import ./vector { Pose, Vector }

test "between two frames, the stone swings about its pivot" {
  start = Frame {
    time: 1.0,
    pose: Pose { origin: Vector(-10.0, 0.0), angle: 0.0 },
    pivot: Vector {},
    spin: 1.0,
  }

  end = Frame { ..start, time: 3.0, pose: Pose { origin: Vector(10.0, 0.0), angle: pi } }
  trip = Run { frames: [start, end] }
  expect trip.frame_at(2.0).pose.origin.distance_to(Vector(0.0, -10.0)) < 1e-9
  expect trip.frame_at(0.0) == start and trip.frame_at(9.0) == end
}
