import ./grid { Point, Share }

test "a slice replaces one corner with a point on each of its sides" {
  var outline = Outline.square()
  outline.slice(1, 25, 50)
  expect outline.corners == [
    Point { x: -half_side, y: -half_side },
    Point { x: half_side / 2, y: -half_side },
    Point { x: half_side, y: 0 },
    Point { x: half_side, y: half_side },
    Point { x: -half_side, y: half_side },
  ]
}

// The claims say nothing of a call that overflows, so this tries the finest cuts that there are.
test "the grid has room for every cut, however thin" {
  share: Share = each(1, 37, 99)
  corner = each(0, 3)
  var outline = Outline.square()
  for _ in 0..max_cuts { outline.slice(corner, share, share) }

  expect outline.corners.size == 16
}
