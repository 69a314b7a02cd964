// The mason, who lies against his tree and does as little as he can.
import ../rules/vector { Vector }
import ./pen { Pen, ink, points }

const skin = "#e9b48a"

// `kick` goes from 0, with his boot against the block, to 1, with his leg straight.
pub fn draw(pen: Pen, kick: F64, clock: F64) {
  breath = (clock * 1.6).sin()
  pen.at(Vector(62.0, 0.0), () => {
    leg(pen, Vector(50.0, -13.0), Vector(70.0, -6.0), "#39506b")
    limb(pen, points([12, -38, 26, -12]), "#f1e6cf", 21.0)
    limb(pen, points([21, -28, 28, -14]), "#a4623a", 19.0 + breath)
    leg(
      pen,
      Vector(47.0, -42.0).toward(Vector(62.0, -27.0), kick),
      Vector(74.0 + 20.0 * kick, -34.0 - 6.0 * kick),
      "#476384",
    )
    limb(pen, points([13, -37, 15, -20, 29, -24.0 - breath]), "#f1e6cf", 7.0)
    pen.disc(Vector(32.0, -25.0 - breath), 4.2, skin)
    pen.at(Vector(12.0, -57.0), angle: 0.25 + 0.03 * breath - 0.5 * kick, () => head(pen))
  })
}

fn leg(pen: Pen, knee: Vector, heel: Vector, color: Str) {
  limb(pen, [Vector(29.0, -9.0), knee, heel], color, 10.0)
  limb(pen, [heel + Vector(1.0, 1.0), heel + Vector(1.0, -11.0)], "#5b3d28", 8.0)
}

fn limb(pen: Pen, path: [Vector], color: Str, width: F64) {
  pen.line(path, ink, width + 3.0)
  pen.line(path, color, width)
}

fn head(pen: Pen) {
  pen.disc(Vector {}, 12.5, ink)
  pen.disc(Vector {}, 11.0, skin)
  pen.shape(points([-4, 4, 4, 6, 12, 5, 12, 15, 5, 18, -3, 12]), "#e7e2d8", width: 1.2)
  pen.disc(Vector(11.5, 2.0), 3.4, "#dc8f6e")
  pen.shape(points([-11, -4, -8, -17, 8, -17, 11, -4]), "#e9c25c")
  limb(pen, points([-18, -3, 20, -3]), "#e9c25c", 2.6)
}
