// The miller's step, as it's marked on the hillside. `pixel` is how long a pixel is in the world,
// so that the marks can be seen however far the camera has zoomed out.
import math { pi }
import ../rules/hills { Hill }
import ../rules/piece { Piece, chisel_length }
import ../rules/plan { Step }
import ../rules/vector { Vector }
import ./pen { Pen, paper, points }
import ./pieces

// Nothing else on the hillside has this color.
const chalk = "#d4148c"

pub fn draw_step(pen: Pen, hill: Hill, step: Step, pixel: F64) {
  if step.before() is some(piece) {
    // It's drawn again, in case another piece lies over it.
    pieces.draw(pen, hill, piece, false)
    draw_ring(pen, hill, piece, pixel)
  }

  if step.after() is some(piece) { draw_ghost(pen, hill, piece, pixel) }
  if step is :move(from, to) { draw_arrow(pen, from.middle(hill), to.middle(hill), pixel) }
}

fn draw_ring(pen: Pen, hill: Hill, piece: Piece, pixel: F64) {
  (start, end) = piece.ends(hill)
  aside = (end - start).turned(pi / 2.0) * ((8.0 + 4.0 * pixel) / start.distance_to(end))
  half = List.filled_by(9, i => aside.turned(pi * F64(i) / 8.0))
  ring = half.map(offset => start + offset) + half.map(offset => end - offset)
  pen.outline(ring, paper, 4.5 * pixel)
  pen.outline(ring, chalk, 2.5 * pixel)
}

// It's a dashed outline, and has no post.
fn draw_ghost(pen: Pen, hill: Hill, piece: Piece, pixel: F64) {
  (start, end) = piece.ends(hill)
  length = start.distance_to(end)
  shape = if piece.kind() == :chisel {
    points([0, 0, 9, -5, chisel_length, -6, chisel_length, 5, 7, 4])
      .map(at => at * max(pixel * 0.6, 1.0))
  } else {
    points([0, 0, length, 0, length, 9, 0, 9])
  }

  pen.at(start, angle: (end - start).angle(), () => {
    pen.faded(0.55, () => pen.fill(shape, paper))
    pen.outline(shape, paper, 4.0 * pixel)
    pen.dashed(4.5 * pixel, () => pen.outline(shape, chalk, 2.2 * pixel))
  })
}

// A nudge leaves the ghost on top of its piece, so then the arrow points the way from beyond it.
fn draw_arrow(pen: Pen, from: Vector, to: Vector, pixel: F64) {
  distance = from.distance_to(to)
  if distance == 0.0 { return }
  way = (to - from) / distance
  clearance = 7.0 + 14.0 * way.x.abs() + 9.0 * pixel
  (tail, head) = if distance > 2.0 * clearance + 14.0 * pixel {
    (from + way * clearance, to - way * clearance)
  } else if distance <= 20.0 {
    (to + way * clearance, to + way * (clearance + 14.0 * pixel))
  } else {
    return
  }

  barbs = [-0.6, 0.6].map(angle => head - way.turned(angle) * (8.0 * pixel))
  for (color, width) in [(paper, 4.5), (chalk, 2.5)] {
    pen.line([tail, head], color, width * pixel)
    pen.line([barbs[0], head, barbs[1]], color, width * pixel)
  }
}
