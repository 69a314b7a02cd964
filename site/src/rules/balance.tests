import ./grid { Share }
import ./stone { Bite, Stone }
import ./vector { Pose, Vector }

const level = Pose { origin: Vector {}, angle: 0.0 }

// The block stands on level ground, and turns about the front corner of its bottom side.
fn standing(stone: Stone) -> Balance {
  Balance.of(stone, level, stone.corners[stone.sides() - 2], :onward)
}

test "a square tips at the textbook's speed, and rocks back just below it" {
  // Its center has to rise by s(√2 - 1)/2, and its inertia about a corner is 2s²/3. So it needs a
  // spin of √(3g(√2 - 1)/2s), which is 3.254.
  square = standing(Stone.block())
  expect square.verdict(3.26) == :tips
  expect square.verdict(3.25) == :rocks_back
}

test "a speed that's too slow for the square tips it once the corner is gone" {
  cut = Stone.block().bitten(Bite { corner: 2, back: 30, ahead: 30 })
  expect standing(Stone.block()).verdict(3.0) == :rocks_back
  expect standing(cut).verdict(3.0) == :tips
}

test "a stone that rocks back stalls where its spin reaches nothing" {
  square = standing(Stone.block())
  spin = each(0.5, 2.0, 3.2)
  stall = square.angle_to_stall(spin)
  expect square.spin_after(spin, stall) < 1e-6
  expect square.spin_after(spin, stall * 0.99) > 1e-3
}

test "a square that lands flat keeps a quarter of its spin" {
  block = Stone.block()
  expect spin_kept(block, level, block.corners[3], block.corners[2]).is_near(0.25, 1e-12)
}

test "a block that has lost an eighth tips at its own speed, which differs each way" {
  // Without its top front corner, its center is 88/21 back and down, so it's 39.81 high. Its
  // inertia about that center is (s²/6 - (s²/36 + 2s²/9)/8) × 8/7 - 2(s/21)², which is 1163.4.
  cut = Stone.block().bitten(Bite { corner: 1, back: 50, ahead: 50 })

  // The front corner is 62.51 from the center: √(3000 × 22.70 / 5070.5) is 3.665.
  onward = Balance.of(cut, level, cut.corners[3], :onward)
  expect onward.verdict(3.67) == :tips and onward.verdict(3.66) == :rocks_back

  // The rear corner is 56.30 from it: √(3000 × 16.49 / 4333.0) is 3.379.
  back = Balance.of(cut, level, cut.corners[4], :back)
  expect back.verdict(3.38) == :tips and back.verdict(3.37) == :rocks_back
}

// A model that shares no formula with the code. It weighs a square less its chips, and swings that
// about the pivot in small steps of time, to see whether its center gets past.
fn gets_over(chips: [List<Vector>], pivot: Vector, tilt: F64, first_spin: F64) -> Bool {
  var mass = 88.0 * 88.0
  var moment = pivot * -mass, inertia = mass * (88.0 * 88.0 / 6.0 + pivot.dot(pivot))
  for chip in chips {
    (a, b, c) = (chip[1] - chip[0], chip[2] - chip[1], chip[0] - chip[2])
    (lost, arm) = (a.cross(b) / 2.0, (chip[0] + chip[1] + chip[2]) / 3.0 - pivot)
    mass -= lost
    moment -= arm * lost
    inertia -= lost * ((a.dot(a) + b.dot(b) + c.dot(c)) / 36.0 + arm.dot(arm))
  }

  var angle = tilt, spin = first_spin
  while spin * first_spin > 0.0 {
    torque = 1500.0 * moment.turned(angle).x
    if torque * first_spin > 0.0 { return true }
    spin += torque / inertia * 0.0005
    angle += spin * 0.0005
  }

  false
}

test "any shape, at any tilt, tips just when a stepped model of it gets over" (
  bites: List<(u8, Share, Share)>,
  foot: u8,
  tilt: u8,
  heading: Heading,
) {
  var stone = Stone.block(), chips = List<List<Vector>>()
  for (corner, back, ahead) in bites[..min(bites.size, 12)] {
    bite = Bite { corner: Int(corner) % stone.sides(), back, ahead }
    chips.push(stone.chip(bite))
    stone = stone.bitten(bite)
  }

  pivot = stone.corners[Int(foot) % stone.sides()]
  pose = Pose { origin: Vector(700.0, 300.0), angle: F64(tilt) / 10.0 }
  stance = Balance.of(stone, pose, pose.place(pivot), heading)
  for spin in [stance.spin_needed() * 0.99, stance.spin_needed() * 1.01, 0.0] {
    tried = max(spin, 0.001)
    is_over = gets_over(chips, pivot, pose.angle, tried * heading.sign)
    expect (stance.verdict(tried) == :tips) == is_over
  }
}
