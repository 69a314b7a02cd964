// What the outline's claims mean, and the argument for why a slice keeps them.
import ./grid { Point, Share, bend, bend_along, is_along }

pub fn after(corner: Int, sides: Int) -> Int {
  if corner >= sides - 1 { 0 } else { corner + 1 }
}

pub fn before(corner: Int, sides: Int) -> Int {
  if corner <= 0 { sides - 1 } else { corner - 1 }
}

// Any three corners, taken in order, bend clockwise. That rules out a dent, a flat corner and a
// star.
pub spec fn is_convex(corners: [Point]) -> Bool {
  every k in 0..corners.size {
    every j in 0..k {
      every i in 0..j { bend(corners[i], corners[j], corners[k]) > 0 }
    }
  }
}

// This is positive if the point is on the stone's side of the line that a side lies on.
spec fn depth(corners: [Point], side: Int, point: Point) -> Int {
  bend(corners[side], corners[after(side, corners.size)], point)
}

pub spec fn encloses(corners: [Point], point: Point) -> Bool {
  every side in 0..corners.size { depth(corners, side, point) >= 0 }
}

// `cut` is `whole`, with the corner `at` replaced by a point on each of the sides that met there.
pub spec fn is_slice(whole: [Point], cut: [Point], at: Int, back: Share, ahead: Share) -> Bool {
  whole.size >= 4
    and 0 <= at < whole.size
    and cut.size == whole.size + 1
    and (every i in 0..at { cut[i] == whole[i] })
    and (every i in at + 2..cut.size { cut[i] == whole[i - 1] })
    and is_along(cut[at], whole[at], whole[before(at, whole.size)], back)
    and is_along(cut[at + 1], whole[at], whole[after(at, whole.size)], ahead)
}

pub proof fn slice_only_removes(
  whole: [Point],
  cut: [Point],
  at: Int,
  back: Share,
  ahead: Share,
  point: Point,
) {
  require is_slice(whole, cut, at, back, ahead)
  claim if encloses(cut, point) { encloses(whole, point) }

  if not encloses(cut, point) { return }

  // The two sides that were shortened lie on the same lines as before.
  prove 100 * depth(cut, before(at, cut.size), point)
    == (100 - back) * depth(whole, before(at, whole.size), point)
  prove 100 * depth(cut, at + 1, point) == (100 - ahead) * depth(whole, at, point)
  prove depth(whole, before(at, whole.size), point) >= 0
  prove depth(whole, at, point) >= 0
}

pub proof fn slice_takes_the_corner(
  whole: [Point],
  cut: [Point],
  at: Int,
  back: Share,
  ahead: Share,
) {
  require is_convex(whole), is_slice(whole, cut, at, back, ahead)
  claim not encloses(cut, whole[at])

  spec previous = before(at, whole.size)
  spec next = after(at, whole.size)
  new_side_passes_the_tip(
    whole[previous],
    whole[at],
    whole[next],
    cut[at],
    cut[at + 1],
    back,
    ahead,
  )
}

proof fn new_side_passes_the_tip(
  previous: Point,
  tip: Point,
  next: Point,
  start: Point,
  end: Point,
  back: Share,
  ahead: Share,
) {
  require is_along(start, tip, previous, back), is_along(end, tip, next, ahead)
  require bend(previous, tip, next) > 0
  claim bend(start, end, tip) < 0

  bend_along(end, tip, start, tip, previous, back)
  bend_along(tip, previous, end, tip, next, ahead)
}

// The order of three corners may wrap round the end of the list, and they needn't all differ.
proof fn bends_clockwise(corners: [Point], i: Int, j: Int, k: Int) {
  require is_convex(corners), 0 <= i < corners.size, 0 <= j < corners.size, 0 <= k < corners.size
  claim if i < j < k or j < k < i or k < i < j { bend(corners[i], corners[j], corners[k]) > 0 }
  claim if i == j or j == k or k == i { bend(corners[i], corners[j], corners[k]) == 0 }
}

pub proof fn slice_stays_convex(whole: [Point], cut: [Point], at: Int, back: Share, ahead: Share) {
  require is_convex(whole), is_slice(whole, cut, at, back, ahead)
  claim is_convex(cut)

  prove every k in 0..cut.size {
    every j in 0..k {
      every i in 0..j { bend(cut[i], cut[j], cut[k]) > 0 }
    }
  } by {
    three_stay_clockwise(whole, cut, at, back, ahead, i, j, k)
  }
}

// Each new corner is a blend of two old ones, so a bend through it is a blend of old bends.
proof fn three_stay_clockwise(
  whole: [Point],
  cut: [Point],
  at: Int,
  back: Share,
  ahead: Share,
  i: Int,
  j: Int,
  k: Int,
) {
  require is_convex(whole), is_slice(whole, cut, at, back, ahead), 0 <= i < j < k < cut.size
  claim bend(cut[i], cut[j], cut[k]) > 0

  if i == at and j == at + 1 {
    both_new(whole, at, cut[i], cut[j], back, ahead, k - 1)
  } else if j == at and k == at + 1 {
    both_new(whole, at, cut[j], cut[k], back, ahead, i)
  } else if source(i, at) == at {
    one_new(whole, at, cut[i], back, ahead, j - 1, k - 1)
  } else if source(j, at) == at {
    one_new(whole, at, cut[j], back, ahead, k - 1, i)
  } else if source(k, at) == at {
    one_new(whole, at, cut[k], back, ahead, i, j)
  } else {
    // All three are old corners, and are still in the same order.
    bends_clockwise(whole, source(i, at), source(j, at), source(k, at))
  }
}

// The corner of the whole outline that a corner of the cut one came from.
spec fn source(corner: Int, at: Int) -> Int {
  if corner <= at { corner } else { corner - 1 }
}

proof fn one_new(whole: [Point], at: Int, point: Point, back: Share, ahead: Share, i: Int, j: Int) {
  require is_convex(whole), 0 <= at < whole.size, 0 <= i < whole.size, 0 <= j < whole.size
  require at < i < j or i < j < at or j < at < i
  require is_along(point, whole[at], whole[before(at, whole.size)], back)
    or is_along(point, whole[at], whole[after(at, whole.size)], ahead)
  claim bend(whole[i], whole[j], point) > 0

  spec is_back = is_along(point, whole[at], whole[before(at, whole.size)], back)
  spec neighbor = if is_back { before(at, whole.size) } else { after(at, whole.size) }
  bends_clockwise(whole, i, j, at)
  bends_clockwise(whole, i, j, neighbor)
  bend_along(
    whole[i],
    whole[j],
    point,
    whole[at],
    whole[neighbor],
    if is_back { back } else { ahead },
  )
}

proof fn both_new(
  whole: [Point],
  at: Int,
  start: Point,
  end: Point,
  back: Share,
  ahead: Share,
  other: Int,
) {
  require is_convex(whole),
    whole.size >= 4,
    0 <= at < whole.size,
    0 <= other < whole.size,
    other != at
  require is_along(start, whole[at], whole[before(at, whole.size)], back)
  require is_along(end, whole[at], whole[after(at, whole.size)], ahead)
  claim bend(end, whole[other], start) > 0

  spec previous = before(at, whole.size)
  spec next = after(at, whole.size)
  if other != previous { one_new(whole, at, end, back, ahead, other, previous) }
  bends_clockwise(whole, other, at, next)
  bend_along(whole[other], whole[at], end, whole[at], whole[next], ahead)
  bend_along(end, whole[other], start, whole[at], whole[previous], back)
}
