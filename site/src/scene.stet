// Paints the page's state, from the back of the picture to the front.
import ./art/block
import ./art/debris
import ./art/land
import ./art/mason
import ./art/mill
import ./art/pen { Pen }
import ./art/pieces
import ./art/sky
import ./playback
import ./workshop

// `clock` drives only what moves for show, such as the clouds.
pub fn draw(pen: Pen, clock: F64) {
  (ground, time) = (workshop.hill.ground(), playback.time)
  sky.draw(pen, workshop.hill, clock)
  land.draw_tree(pen, clock)
  mill.draw(pen, ground, sail_angle())
  for piece in workshop.layout.pieces { pieces.draw_support(pen, workshop.layout, piece) }
  land.draw(pen, ground)
  mason.draw(pen, min(time * 5.0, 3.0 - time * 2.0).clamp(0.0, 1.0), clock)
  block.draw(pen, workshop.run.stone_at(time), workshop.run.frame_at(time).pose)
  for index, piece in workshop.layout.pieces {
    pieces.draw(pen, workshop.layout, piece, workshop.selected == index)
  }

  debris.draw(pen, workshop.run, ground, time)
  mill.draw_sacks(pen, ground)
}

// The mill stands idle until it has its stone.
fn sail_angle() -> F64 {
  working = if workshop.run.has_arrived {
    max(playback.time - workshop.run.duration(), 0.0)
  } else {
    0.0
  }

  0.6 + working * working / (working + 1.0)
}
