// The stone's outline. It starts as a square, and `slice` is the only way to change it.
import ./convex { after, before, encloses, is_convex }
import ./grid { Point, Share, along, is_on_grid }

pub const max_cuts = 12

// Each cut needs a grid a hundred times finer than the last, so the square starts out this large.
pub const half_side: i128 = 1_000_000_000_000_000_000_000_000

pub type Outline { pub readonly corners: List<Point>, spacing: i128 }
  // The outline is convex: any three corners, taken in order, bend clockwise.
  claim is_convex(@corners)
  claim 4 <= @corners.size <= 4 + max_cuts
  claim @spacing == spacing_for(@corners.size)
  claim every corner in @corners { is_on_grid(corner, @spacing) }

spec fn spacing_for(sides: Int) -> Int { 100.power(4 + max_cuts - sides) }

pub fn Outline.square() -> Outline {
  claim result.corners.size == 4

  corners: List<Point> = [
    Point { x: -half_side, y: -half_side },
    Point { x: half_side, y: -half_side },
    Point { x: half_side, y: half_side },
    Point { x: -half_side, y: half_side },
  ]

  Outline { corners, spacing: half_side }
}

// Slices off one corner, by a line from `back` hundredths along the side before it to `ahead`
// hundredths along the side after it.
pub fn Outline.slice(edit self, corner: Int, back: Share, ahead: Share) {
  require 0 <= corner < @corners.size, @corners.size < 4 + max_cuts

  // It adds exactly one side.
  claim @corners.size == old @corners.size + 1

  // It only removes stone, and the corner itself is among what goes.
  claim every point: Point {
    if encloses(@corners, point) { encloses(old @corners, point) }
  }

  claim not encloses(@corners, old @corners[corner])

  // The new corners lie exactly where they were asked for, and the others stay put.
  claim convex.is_slice(old @corners, @corners, corner, back, ahead)

  tip = @corners[corner]
  start = along(tip, @corners[before(corner, @corners.size)], back, @spacing)
  end = along(tip, @corners[after(corner, @corners.size)], ahead, @spacing)
  @corners[corner] = start
  @corners.insert(corner + 1, end)
  @spacing /= 100

  proof convex.slice_stays_convex(old @corners, @corners, corner, back, ahead)
  proof convex.slice_takes_the_corner(old @corners, @corners, corner, back, ahead)
  prove every point: Point {
    if encloses(@corners, point) { encloses(old @corners, point) }
  } by {
    convex.slice_only_removes(old @corners, @corners, corner, back, ahead, point)
  }
}
