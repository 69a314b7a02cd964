import ./vector { Vector }

test "a plank raises the ground to its own line, and changes nothing else" (
  depths: List<u8>,
  from: u8,
  span: u8,
) {
  var points: List<Vector> = [Vector(-100.0, 0.0)]
  for i, depth in depths { points.push(Vector(F64(i) * 40.0, F64(depth))) }

  points.push(Vector(F64(depths.size) * 40.0 + 600.0, 0.0))
  bare = Ground { points }
  (left, right) = (bare.point_at(F64(from)), bare.point_at(F64(from) + F64(span) + 1.0))
  planked = bare.with_plank(Plank { left, right })
  for step in 0..80 {
    x = F64(step) * 7.0
    on_plank = left.toward(right, (x - left.x) / (right.x - left.x)).y
    expected = if left.x <= x <= right.x { min(on_plank, bare.y_at(x)) } else { bare.y_at(x) }
    expect planked.y_at(x).is_near(expected, 1e-4)
  }
}
