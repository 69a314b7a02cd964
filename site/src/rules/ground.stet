// The surface that the stone rolls on: straight stretches between points that run from left to
// right.
import ./vector { Vector }

const slack = 1e-6

pub data Ground { points: List<Vector> } where points.size >= 2

pub fn Ground.y_at(self, x: F64) -> F64 {
  index = @points.partition_point(point => point.x < x).clamp(1, @points.size - 1)
  (left, right) = (@points[index - 1], @points[index])
  left.y + (right.y - left.y) * (x - left.x) / (right.x - left.x)
}

pub fn Ground.point_at(self, x: F64) -> Vector { Vector(x, @y_at(x)) }

// A straight plank, with `left` at a smaller x than `right`.
pub data Plank { left: Vector, right: Vector }

// The surface once a plank is laid. Where the ground is higher than the plank, the ground wins.
pub fn Ground.with_plank(self, plank: Plank) -> Ground {
  line = Ground { points: [plank.left, plank.right] }
  var stops = @points.filter(point => plank.left.x < point.x < plank.right.x)
  stops.push(@point_at(plank.right.x))

  var points = @points.filter(point => point.x < plank.left.x)
  var previous = @point_at(plank.left.x)
  points.push(previous)
  for stop in stops {
    (was_under, is_under) = (previous.y - line.y_at(previous.x), stop.y - line.y_at(stop.x))
    if min(was_under, is_under) < -slack and max(was_under, is_under) > slack {
      points.push(previous.toward(stop, was_under / (was_under - is_under)))
    }

    if is_under <= slack { points.push(stop) }
    previous = stop
  }

  points.append(@points.filter(point => point.x > plank.right.x))
  Ground { points: without_flat_joints(points) }
}

// A joint between two stretches that are in line would give the stone a false crest to turn about.
fn without_flat_joints(points: [Vector]) -> List<Vector> {
  var kept = List<Vector>()
  for i, point in points {
    if kept.last() is some(previous) and points.get(i + 1) is some(next) {
      if (point - previous).cross(next - point).abs() < slack { continue }
    }

    kept.push(point)
  }

  kept
}
