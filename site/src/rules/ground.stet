// The surface that the stone rolls on: straight stretches between points that run from left to
// right.
import ./vector { Vector }

pub data Ground { points: List<Vector> } where points.size >= 2

pub fn Ground.y_at(self, x: F64) -> F64 {
  index = @points.partition_point(point => point.x < x).clamp(1, @points.size - 1)
  (left, right) = (@points[index - 1], @points[index])
  left.y + (right.y - left.y) * (x - left.x) / (right.x - left.x)
}

pub fn Ground.point_at(self, x: F64) -> Vector { Vector(x, @y_at(x)) }
