// The forecast, as it's drawn on the hillside while the player adjusts the layout.
import ../rules/forecast { Trail }
import ../rules/run { Cut, Run }
import ../rules/stone { block_side }
import ./block { daub }
import ./pen { Pen, paper }

// The further a corner sticks out, the more it matters, and the bolder its trail is.
pub fn draw_trail(pen: Pen, trail: Trail) {
  prominence = ((trail.corner.length() / block_side - 0.5) / 0.207).clamp(0.0, 1.0)
  pen.faded(
    0.12 + 0.7 * prominence.sqrt(),
    () => pen.line(trail.path, daub(trail.corner), 0.8 + prominence),
  )
}

pub fn draw_cut(pen: Pen, cut: Cut, is_bold: Bool) {
  pen.posed(cut.frame.pose, () => {
    if is_bold {
      pen.faded(0.8, () => block.draw_piece(pen, cut.rest.corners))
    }

    pen.fill(cut.chip, daub(cut.chip[1]))
    pen.outline(cut.chip, paper, 1.2)
  })
}

pub fn draw_last_sight(pen: Pen, run: Run) {
  pen.faded(0.45, () => block.draw(pen, run.stone_at(run.duration()), run.last().pose))
}
