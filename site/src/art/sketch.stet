// The forecast, as it's sketched on the hillside while the player plans.
import browser
import ../rules/badges { Badge, badge_radius }
import ../rules/forecast { Trail }
import ../rules/replay
import ../rules/run { Cut, Run }
import ../rules/stone { block_side }
import ../rules/vector { Area, Vector }
import ./block { daub }
import ./pen { Pen, ink, paper, points }

// The further a corner sticks out, the more it matters, and the bolder its trail is.
pub fn draw_trail(pen: Pen, trail: Trail) {
  prominence = ((trail.corner.length() / block_side - 0.5) / 0.207).clamp(0.0, 1.0)
  pen.faded(
    0.12 + 0.7 * prominence.sqrt(),
    () => pen.line(trail.path, daub(trail.corner), 0.8 + prominence),
  )
}

pub fn draw_cut(pen: Pen, cut: Cut, is_bold: Bool) {
  pen.posed(cut.frame.pose, () => {
    if is_bold {
      pen.faded(0.8, () => block.draw_piece(pen, cut.rest.corners))
    }

    pen.fill(cut.chip, daub(cut.chip[1]))
    pen.outline(cut.chip, paper, 1.2)
  })
}

pub fn draw_last_sight(pen: Pen, run: Run) {
  pen.faded(0.45, () => block.draw(pen, run.stone_at(run.duration()), run.last().pose))
}

// A plumb line hangs from the stone's center, to show which side of the pivot its weight is on.
pub fn draw_balance(pen: Pen, run: Run, time: F64) {
  frame = run.frame_at(time)
  center = frame.pose.place(run.stone_at(time).center)
  color = if replay.reading(run, time).status.is_going_well { "#22703a" } else { "#b3261e" }
  pen.line([center, frame.pivot], "#3a2c2699", 1.0)
  pen.at(center, () => {
    pen.line(points([0, 0, 0, 30]), color, 2.2)
    pen.fill(points([-4.5, 28, 4.5, 28, 0, 37]), color)
  })

  for dot in [center, frame.pivot] {
    pen.disc(dot, 3.8, paper)
    pen.disc(dot, 2.6, color)
  }
}

// A tag stays the same size on the screen, however far the camera has zoomed.
pub fn draw_tag(pen: Pen, text: Str, foot: Vector, camera_scale: F64) {
  pen.at(foot, scale: 1.0 / camera_scale, () => {
    pen.context.font = "600 13px system-ui, sans-serif"
    pen.context.text_align = :center
    half = Vector(pen.context.measure_text(text).width / 2.0 - 2.0, 0.0)
    middle = Vector(0.0, -16.0)
    pen.line([middle - half, middle + half], ink, 22.0)
    pen.fill([Vector(-5.0, -6.0), Vector(5.0, -6.0), Vector {}], ink)
    pen.context.fill_style = paper
    pen.context.fill_text(text, 0, -11.5)
  })
}

// The pixels that a tag may take up. This allows for a wide font, since it can't measure one.
pub fn tag_area(text: Str, foot: Vector) -> Area {
  half = 4.5 * F64(text.char_count()) + 9.0
  Area.around(foot - Vector(half, 27.0), foot + Vector(half, 0.0))
}

// The pen has to be drawing in pixels.
pub fn draw_badges(pen: Pen, all: [Badge]) {
  for badge in all {
    pen.line([badge.pin, badge.center], ink, 1.2)
    pen.disc(badge.pin, 1.8, ink)
  }

  pen.context.font = "700 12px system-ui, sans-serif"
  pen.context.text_align = :center
  for badge in all {
    pen.disc(badge.center, badge_radius, paper)
    pen.ring(badge.center, badge_radius, ink, 1.2)
    pen.context.fill_style = ink
    pen.context.fill_text("{badge.number}", badge.center.x, badge.center.y + 4.3, 15.5)
  }
}
