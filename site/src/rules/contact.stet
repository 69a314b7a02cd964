// What the stone meets next as it turns about a pivot. Each meeting is solved for, and not found by
// small steps, so nothing can slip through the ground or past a chisel.
import math { tau }
import ./balance { Heading }
import ./convex { after }
import ./ground { Ground }
import ./vector { Vector }

// Things this close count as touching.
const slack = 1e-7

// The stone's corners as they lie on the hillside, and the way that they're about to turn.
pub data Sweep { corners: List<Vector>, pivot: Vector, heading: Heading }

// After the stone has turned by `angle`, it touches the ground at `point`.
pub data Landing { angle: F64, point: Vector }

// Either a corner comes down on a stretch of ground, or a side comes down on a crest.
pub fn Sweep.landing(self, ground: Ground) -> Landing? {
  var landings = List<Landing>()
  reach = @reach()
  for i in 1..ground.points.size {
    (left, right) = (ground.points[i - 1], ground.points[i])
    if right.x < @pivot.x - reach or left.x > @pivot.x + reach { continue }
    for corner in @corners {
      angle = angle_to_cross(corner, @pivot, @heading, left, right) else continue
      point = @pivot + (corner - @pivot).turned(angle * @heading.sign)
      landings.push(Landing { angle, point })
    }

    if @touch(right) is some(touch) { landings.push(Landing { angle: touch.angle, point: right }) }
  }

  // A side that lands flat may touch in several places at once, and the furthest takes the weight.
  soonest = try landings.map(landing => landing.angle).min()
  landings.retain(landing => landing.angle <= soonest + slack)
  landings.max_by(landing => landing.point.distance_to(@pivot))
}

// After the stone has turned by `angle`, a fixed point touches a side, `share` of the way along it.
pub data Touch { angle: F64, side: Int, share: F64 }

pub fn Sweep.touch(self, point: Vector) -> Touch? {
  if point.distance_to(@pivot) > @reach() { return none }
  var touches = List<Touch>()
  for side, start in @corners {
    end = @corners[after(side, @corners.size)]

    // As the stone sees it, it's the point that turns, in the other direction.
    angle = angle_to_cross(point, @pivot, @heading.reversed(), start, end) else continue
    on_side = @pivot + (point - @pivot).turned(-angle * @heading.sign)
    touches.push(Touch { angle, side, share: on_side.share_along(start, end) })
  }

  touches.min_by(touch => touch.angle)
}

fn Sweep.reach(self) -> F64 {
  (@corners.map(corner => corner.distance_to(@pivot)).max() else 0.0) + slack
}

// How far a point turns about the pivot before it goes into a solid, through the face that runs
// clockwise round that solid from `start` to `end`. Coming out through the face doesn't count.
fn angle_to_cross(
  point: Vector,
  pivot: Vector,
  heading: Heading,
  start: Vector,
  end: Vector,
) -> F64? {
  (arm, face) = (point - pivot, end - start)
  radius = arm.length()
  inward = Vector(-face.y, face.x) / face.length()
  gap = (start - pivot).dot(inward)
  if radius < 100.0 * slack or gap.abs() >= radius { return none }

  // The point's circle meets the face's line twice, and this is the place where it's going in.
  sideways = (radius * radius - gap * gap).sqrt() * heading.sign
  crossing = inward * gap + face * (sideways / face.length())
  if not (-slack <= (pivot + crossing).share_along(start, end) <= 1.0 + slack) { return none }
  angle = (arm.cross(crossing) * heading.sign).atan2(arm.dot(crossing))
  if angle * radius < -100.0 * slack { angle + tau } else { max(angle, 0.0) }
}
