import ./grid { Share }
import ./vector { Vector }

test "the uncut block has a square's weight, center and inertia" {
  block = Stone.block()
  expect block.sides() == 4 and block.kilograms() == 1000
  expect block.center.length() < 1e-9
  expect block.inertia.is_near(block_side * block_side / 6.0, 1e-6)
}

test "cutting to the middle of two sides takes an eighth, and moves the center away" {
  stone = Stone.block().bitten(Bite { corner: 1, back: 50, ahead: 50 })
  expect stone.sides() == 5 and stone.kilograms() == 875

  // The chip's center was a third of a side out each way, and the rest is seven times as heavy.
  expect stone.center.distance_to(Vector(-block_side / 21.0, block_side / 21.0)) < 1e-9
}

test "the stone loses just the chip that's shown" (bites: List<(u8, Share, Share)>) {
  var stone = Stone.block()
  for (corner, back, ahead) in bites[..min(bites.size, 12)] {
    bite = Bite { corner: Int(corner) % stone.sides(), back, ahead }
    chip = stone.chip(bite)
    rest = stone.bitten(bite)
    expect (stone.area - rest.area).is_near(
      (chip[1] - chip[0]).cross(chip[2] - chip[0]) / 2.0,
      1e-6,
    )
    expect rest.kilograms() <= stone.kilograms()
    stone = rest
  }
}

test "a nick that's too small to measure never adds weight" {
  share: Share = each(1, 37, 50, 99)
  corner = each(0..4)
  var stone = Stone.block()
  for _ in 0..12 {
    rest = stone.bitten(Bite { corner, back: share, ahead: share })
    expect rest.area <= stone.area
    stone = rest
  }
}

// The proofs are about the exact outline, and this holds its rounded copy to the same rules.
fn expect_true_copy(whole: Stone, bite: Bite) {
  (chip, corners) = (whole.chip(bite), whole.bitten(bite).corners)
  expect corners[bite.corner].distance_to(chip[0]) < 1e-12
  expect corners[bite.corner + 1].distance_to(chip[2]) < 1e-12
  for side, start in whole.corners {
    face = whole.corner_after(side) - start
    expect corners.all(corner => face.cross(corner - start) > -1e-11)
  }

  for j, middle in corners {
    for first in corners[..j] {
      expect corners[j + 1..].all(last => (middle - first).cross(last - first) > -1e-11)
    }
  }
}

test "the rounded corners stay convex, and inside the stone that they're cut from" (
  bites: List<(u8, Share, Share)>,
) {
  var stone = Stone.block()
  for (corner, back, ahead) in bites[..min(bites.size, 12)] {
    bite = Bite { corner: Int(corner) % stone.sides(), back, ahead }
    expect_true_copy(stone, bite)
    stone = stone.bitten(bite)
  }
}

// With 99 and 99 at corner 1, two corners end up closer than a float can tell apart.
test "the same holds after twelve of the finest cuts" {
  bite = Bite { corner: each(0..4), back: each(1, 99), ahead: each(1, 99) }
  var stone = Stone.block()
  for _ in 0..12 {
    expect_true_copy(stone, bite)
    stone = stone.bitten(bite)
  }
}
