import ./layout { Layout }
import ./vector { Vector }

test "the nearest part of the nearest piece is gripped" {
  // The ramp lies along the first terrace, which falls from 235 to 240.
  set_out = Layout(:terraces, [:chisel(300, -50), :chisel(300, -40), :ramp(570, 770)])
  expect grip_at(set_out, Vector(330.0, -43.0), 10.0) == Grip { index: 1, part: :whole }
  expect grip_at(set_out, Vector(566.0, 235.0), 10.0) == Grip { index: 2, part: :left_end }
  expect grip_at(set_out, Vector(670.0, 235.0), 10.0) == Grip { index: 2, part: :whole }
  expect grip_at(set_out, Vector(765.0, 235.0), 10.0) == Grip { index: 2, part: :right_end }
  expect grip_at(set_out, Vector(670.0, 220.0), 10.0) is none
}

test "one end of a ramp stops at its limits, and leaves the other where it is" {
  (left, right) = (Vector(-900.0, 0.0), Vector(900.0, 0.0))
  expect moved(:ramp(600, 700), :left_end, left) == :ramp(420, 700)
  expect moved(:ramp(600, 700), :left_end, right) == :ramp(640, 700)
  expect moved(:ramp(250, 350), :left_end, left) == :ramp(240, 350)
  expect moved(:ramp(1200, 1300), :right_end, right) == :ramp(1200, 1380)
}
