// The stone as a body with weight. Everything here is measured afresh from its exact outline.
import ./convex { after, before, encloses, is_slice }
import ./grid { Point, Share }
import ./outline { Outline }
import ./vector { Vector }

pub const block_side = 88.0
pub const block_kilograms = 1000

// The stone touches nothing that's this far from its middle in the nearest frame. No corner is more
// than 62.3 from that middle, which moves less than 7 between two frames.
pub const longest_reach = 70.0

pub type Stone {
  outline: Outline,
  // These run clockwise, and are measured from the middle of the uncut block.
  pub readonly corners: List<Vector>,
  pub readonly area: F64,
  pub readonly center: Vector,
  // The moment of inertia about the center, for each unit of mass.
  pub readonly inertia: F64,
}
  // What rolls and is drawn is the exact outline with each corner rounded, so no error builds up.
  claim @corners.size == @outline.corners.size
  claim every i in 0..@corners.size { identical(@corners[i], rounded(@outline.corners[i])) }

// Which corner a chisel takes, and how far the cut reaches along the sides before and after it.
pub data Bite { corner: Int, back: Share, ahead: Share }

pub fn Stone.block() -> Stone { measure(Outline.square()) }
pub fn Stone.sides(self) -> Int { @corners.size }

pub fn Stone.kilograms(self) -> Int { nearest_kilogram(@area) }

fn nearest_kilogram(area: F64) -> Int {
  (F64(block_kilograms) * area / (block_side * block_side) + 0.5).to_int_clamped()
}

proof fn less_is_no_heavier(area: F64, limit: F64) {
  claim nearest_kilogram(min(area, limit)) <= nearest_kilogram(limit)
}

pub fn Stone.corner_before(self, corner: Int) -> Vector { @corners[before(corner, @sides())] }
pub fn Stone.corner_after(self, corner: Int) -> Vector { @corners[after(corner, @sides())] }

// It has one side more than `whole`, weighs no more, and has no stone that `whole` didn't have.
pub spec fn Stone.is_cut_from(self, whole: Stone) -> Bool {
  @sides() == whole.sides() + 1 and @kilograms() <= whole.kilograms() and every point: Point {
    if encloses(@outline.corners, point) { encloses(whole.outline.corners, point) }
  }
}

pub fn Stone.bitten(self, bite: Bite) -> Stone {
  claim result.is_cut_from(self)
  claim is_slice(@outline.corners, result.outline.corners, bite.corner, bite.back, bite.ahead)

  // No other corner moves on the screen, even by a rounding error.
  claim every i in 0..@sides() {
    if i != bite.corner {
      identical(result.corners[if i < bite.corner { i } else { i + 1 }], @corners[i])
    }
  }

  var exact = @outline
  exact.slice(bite.corner, bite.back, bite.ahead)
  rest = measure(exact)

  // A nick can be smaller than the rounding in the area, which mustn't make the stone heavier.
  proof less_is_no_heavier(rest.area, @area)
  Stone { ..rest, area: min(rest.area, @area) }
}

// The triangle that a bite would take off.
pub fn Stone.chip(self, bite: Bite) -> List<Vector> {
  tip = @corners[bite.corner]
  start = tip.toward(@corner_before(bite.corner), F64(bite.back) / 100.0)
  end = tip.toward(@corner_after(bite.corner), F64(bite.ahead) / 100.0)
  [start, tip, end]
}

fn rounded(corner: Point) -> Vector {
  Vector(F64(corner.x), F64(corner.y)) * (block_side / 2.0 / F64(outline.half_side))
}

// This adds up the triangles that each side makes with the middle of the uncut block.
fn measure(take exact: Outline) -> Stone {
  corners = exact.corners.map(rounded)
  var area = 0.0, first_moment = Vector {}, second_moment = 0.0
  for i, a in corners {
    b = corners[after(i, corners.size)]
    triangle = a.cross(b) / 2.0
    area += triangle
    first_moment += (a + b) * (triangle / 3.0)
    second_moment += (a.dot(a) + a.dot(b) + b.dot(b)) * triangle / 6.0
  }

  center = first_moment / area
  Stone {
    outline: exact,
    corners,
    area,
    center,
    inertia: second_moment / area - center.dot(center),
  }
}
