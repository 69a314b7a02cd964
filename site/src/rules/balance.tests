import ./stone { Bite, Stone }
import ./vector { Pose, Vector }

const level = Pose { origin: Vector {}, angle: 0.0 }

// The block stands on level ground, and turns about the front corner of its bottom side.
fn standing(stone: Stone) -> Balance {
  Balance.of(stone, level, stone.corners[stone.sides() - 2], :onward)
}

test "a square tips at the textbook's speed, and rocks back just below it" {
  // Its center has to rise by s(√2 - 1)/2, and its inertia about a corner is 2s²/3. So it needs a
  // spin of √(3g(√2 - 1)/2s), which is 3.254.
  square = standing(Stone.block())
  expect square.verdict(3.26) == :tips
  expect square.verdict(3.25) == :rocks_back
}

test "a speed that's too slow for the square tips it once the corner is gone" {
  cut = Stone.block().bitten(Bite { corner: 2, back: 30, ahead: 30 })
  expect standing(Stone.block()).verdict(3.0) == :rocks_back
  expect standing(cut).verdict(3.0) == :tips
}

test "a stone that rocks back stalls where its spin reaches nothing" {
  square = standing(Stone.block())
  spin = each(0.5, 2.0, 3.2)
  stall = square.angle_to_stall(spin)
  expect square.spin_after(spin, stall) < 1e-6
  expect square.spin_after(spin, stall * 0.99) > 1e-3
}

test "a square that lands flat keeps a quarter of its spin" {
  block = Stone.block()
  expect spin_kept(block, level, block.corners[3], block.corners[2]).is_near(0.25, 1e-12)
}
