import ./contact { Touch }
import ./stone { Bite, Stone }

// The block's sides are its top, its front, its bottom and its back, and it stands on corner 2.
fn bite_of_block(side: Int, share: F64) -> Bite {
  block = Stone.block()
  bite(block, Touch { angle: 0.0, side, share }, block.corners[2])
}

test "the nearer corner comes off, evenly" {
  expect bite_of_block(0, 0.2) == Bite { corner: 0, back: 20, ahead: 20 }
  expect bite_of_block(0, 0.7) == Bite { corner: 1, back: 30, ahead: 30 }
}

test "the corner that the stone stands on is spared" {
  expect bite_of_block(1, 0.8) == Bite { corner: 1, back: 50, ahead: 80 }
}

test "a cut comes out no more than halfway along a short side" {
  stone = Stone.block().bitten(Bite { corner: 1, back: 10, ahead: 10 })
  touch = Touch { angle: 0.0, side: 0, share: 0.6 }
  expect bite(stone, touch, stone.corners[3]) == Bite { corner: 1, back: 40, ahead: 50 }
}
