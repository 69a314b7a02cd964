// Exact geometry on a grid of whole numbers, so that no rounding can ever dent the stone.

pub data Point { x: i128, y: i128 }

// How far along a side a cut comes out, in hundredths. It's never at either end.
pub type Share = Int where 1 <= it <= 99

// This is positive if the path a, b, c bends clockwise on the screen, and zero if it's straight.
pub spec fn bend(a: Point, b: Point, c: Point) -> Int {
  (b.x - a.x) * (c.y - a.y) - (b.y - a.y) * (c.x - a.x)
}

pub spec fn is_along(point: Point, from: Point, to: Point, share: Share) -> Bool {
  100 * point.x == (100 - share) * from.x + share * to.x
    and 100 * point.y == (100 - share) * from.y + share * to.y
}

pub proof fn bend_along(a: Point, b: Point, point: Point, from: Point, to: Point, share: Share) {
  require is_along(point, from, to, share)
  claim 100 * bend(a, b, point) == (100 - share) * bend(a, b, from) + share * bend(a, b, to)
}

pub spec fn is_on_grid(point: Point, spacing: i128) -> Bool {
  spacing > 0 and point.x % spacing == 0 and point.y % spacing == 0
}

pub proof fn stays_on_finer_grid(point: Point, coarse: i128, fine: i128) {
  require is_on_grid(point, coarse), coarse == 100 * fine
  claim is_on_grid(point, fine)
}

pub fn along(from: Point, to: Point, share: Share, coarse: i128) -> Point {
  proved require is_on_grid(from, coarse), is_on_grid(to, coarse), coarse % 100 == 0
  claim is_along(result, from, to, share)
  claim is_on_grid(result, coarse / 100)

  Point {
    x: ((100 - share) * (from.x / coarse) + share * (to.x / coarse)) * (coarse / 100),
    y: ((100 - share) * (from.y / coarse) + share * (to.y / coarse)) * (coarse / 100),
  }
}
