// The stone. The mason has drawn a circle on it, and daubed each corner with a color of its own.
import ../rules/stone { Stone, block_side }
import ../rules/vector { Pose, Vector }
import ./pen { Pen, ink, points, scatter }

pub table Paint | color: Literal {
  red           | "#c8402c"
  blue          | "#1f6fb2"
  yellow        | "#c47f00"
  purple        | "#8046a6"
}

pub fn paint_on(corner: Vector) -> Paint {
  match (corner.x > 0.0, corner.y > 0.0) {
    (false, false) => :red
    (true, false) => :blue
    (true, true) => :yellow
    (false, true) => :purple
  }
}

pub fn daub(corner: Vector) -> Literal { paint_on(corner).color }

pub fn draw(pen: Pen, stone: Stone, pose: Pose) {
  pen.posed(pose, () => draw_piece(pen, stone.corners))
}

// Draws any part of the block, so a chip keeps the markings that it had before it was cut.
pub fn draw_piece(pen: Pen, shape: [Vector]) {
  pen.fill(shape, "#ddd6c6")
  pen.inside(shape, () => {
    for corner in points([-50, -50, 50, -50, 50, 50, -50, 50]) {
      pen.fill(points([0, 0, corner.x, 0, corner.x, corner.y, 0, corner.y]), "{daub(corner)}b8")
    }

    pen.disc(Vector {}, block_side / 2.0 - 2.0, "#efe9da")
    pen.disc(Vector {}, block_side / 2.0 - 6.0, "#ddd6c6")
    for i in 0..46 {
      speck = Vector(scatter(i, 11) - 0.5, scatter(i, 12) - 0.5) * block_side
      pen.disc(speck, 0.5 + 0.8 * scatter(i, 13), "#3a2c2630")
    }

    dressing(pen)
  })

  pen.outline(shape, ink, 1.8)
}

// The eye and the furrows, which are all of the millstone that the mason got round to.
fn dressing(pen: Pen) {
  for i in 0..12 {
    angle = (F64(i) * 30.0).to_radians()
    pen.line([Vector(10.0, 3.0).turned(angle), Vector(28.0, 19.0).turned(angle)], "#a89e8a", 1.3)
  }

  pen.disc(Vector {}, 6.5, "#5d5148")
}
