import math { pi }
import ./balance { Heading }
import ./ground { Ground }
import ./stone { Bite, Stone }
import ./vector { Vector }

// A square of side 10 that stands on level ground, with its front corner at the origin.
const square: List<Vector> = [
  Vector(-10.0, -10.0),
  Vector(0.0, -10.0),
  Vector {},
  Vector(-10.0, 0.0),
]

const level = Ground { points: [Vector(-50.0, 0.0), Vector(50.0, 0.0)] }

fn turning(heading: Heading) -> Sweep { Sweep { corners: square, pivot: Vector {}, heading } }

fn lands(sweep: Sweep, ground: Ground, angle: F64, point: Vector) -> Bool {
  landing = sweep.landing(ground) else return false
  landing.angle.is_near(angle, 1e-9) and landing.point.distance_to(point) < 1e-9
}

test "a square's next corner lands after a quarter turn, a side further on" {
  expect lands(turning(:onward), level, pi / 2.0, Vector(10.0, 0.0))
}

test "a square that turns back is stopped at once by its rear corner" {
  expect lands(turning(:back), level, 0.0, Vector(-10.0, 0.0))
}

test "a side comes down on a crest before the corner can land" {
  spike = Ground {
    points: [
      Vector(-50.0, 0.0), Vector(3.0, 0.0), Vector(4.0, -4.0), Vector(5.0, 0.0), Vector(50.0, 0.0),
    ],
  }

  expect lands(turning(:onward), spike, pi / 4.0, Vector(4.0, -4.0))
}

test "a point is touched only if it's within the sweep of the furthest corner" {
  expect turning(:onward).touch(Vector(0.0, -14.2)) is none

  // The top side is 10 from the pivot, so a point 12.5 away meets it 7.5 back from its front end.
  touch = turning(:onward).touch(Vector(0.0, -12.5)) else panic("it was missed")
  expect touch.side == 0 and touch.share.is_near(0.25, 1e-9)
}

test "a side that's been rounded to no length changes no landing and no touch" {
  var stone = Stone.block()
  for _ in 0..12 {
    stone = stone.bitten(Bite { corner: 1, back: 99, ahead: 99 })
  }

  var distinct = List<Vector>()
  for corner in stone.corners {
    if not distinct.has(corner) { distinct.push(corner) }
  }

  expect distinct.size < stone.sides()
  doubled = Sweep { corners: stone.corners, pivot: stone.corners[14], heading: each(Heading.all) }
  plain = Sweep { ..doubled, corners: distinct }
  floor = Ground { points: [Vector(-500.0, 44.0), Vector(500.0, 44.0)] }
  expect doubled.landing(floor) is not none and doubled.landing(floor) == plain.landing(floor)
  for height in 1..=124 {
    tip = doubled.pivot - Vector(0.0, F64(height)).turned(0.1)
    touch = doubled.touch(tip) else panic("it was missed")
    expect touch.angle == plain.touch(tip)?.angle and touch.share == plain.touch(tip)?.share
  }
}
