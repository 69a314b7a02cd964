// The tags and the chisels' numbers.
import browser
import ../rules/badges { Badge, badge_radius }
import ../rules/vector { Area, Vector }
import ./pen { Pen, ink, paper }

// A tag stays the same size on the screen, however far the camera has zoomed.
pub fn draw_tag(pen: Pen, text: Str, foot: Vector, camera_scale: F64) {
  pen.at(foot, scale: 1.0 / camera_scale, () => {
    pen.context.font = "600 13px system-ui, sans-serif"
    pen.context.text_align = :center
    half = Vector(pen.context.measure_text(text).width / 2.0 - 2.0, 0.0)
    middle = Vector(0.0, -16.0)
    pen.line([middle - half, middle + half], ink, 22.0)
    pen.fill([Vector(-5.0, -6.0), Vector(5.0, -6.0), Vector {}], ink)
    pen.context.fill_style = paper
    pen.context.fill_text(text, 0, -11.5)
  })
}

// The pixels that a tag may take up. This allows for a wide font, since it can't measure one.
pub fn tag_area(text: Str, foot: Vector) -> Area {
  half = 4.5 * F64(text.char_count()) + 9.0
  Area.around(foot - Vector(half, 27.0), foot + Vector(half, 0.0))
}

// The pen has to be drawing in pixels.
pub fn draw_badges(pen: Pen, all: [Badge]) {
  for badge in all {
    pen.line([badge.pin, badge.center], ink, 1.2)
    pen.disc(badge.pin, 1.8, ink)
  }

  pen.context.font = "700 12px system-ui, sans-serif"
  pen.context.text_align = :center
  for badge in all {
    pen.disc(badge.center, badge_radius, paper)
    pen.ring(badge.center, badge_radius, ink, 1.2)
    pen.context.fill_style = ink
    pen.context.fill_text("{badge.number}", badge.center.x, badge.center.y + 4.3, 15.5)
  }
}
