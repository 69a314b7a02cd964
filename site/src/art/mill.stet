// The windmill at the foot of the hill.
import math { tau }
import ../rules/ground { Ground }
import ../rules/hills
import ../rules/vector { Vector }
import ./pen { Pen, ink, paper, points }

pub fn draw(pen: Pen, ground: Ground, sail_angle: F64) {
  pen.at(ground.point_at(F64(hills.mill) + 115.0), () => {
    tower(pen)
    hub = Vector(0.0, -186.0)
    for i in 0..4 {
      pen.at(hub, angle: sail_angle + F64(i) * tau / 4.0, () => sail(pen))
    }

    pen.disc(hub, 7.0, ink)
  })
}

fn tower(pen: Pen) {
  pen.shape(points([-62, 2, -38, -172, 38, -172, 62, 2]), "#f5ead3", width: 2.0)
  pen.fill(points([34, 1, 20, -171, 37, -171, 61, 1]), "#3a2c261c")
  pen.shape(points([-46, -170, -34, -198, 0, -220, 34, -198, 46, -170]), "#b4492f", width: 2.0)
  pen.shape(points([-18, 2, -18, -44, -10, -55, 10, -55, 18, -44, 18, 2]), "#6b452c")
  pen.shape(points([-9, -92, -9, -116, 9, -116, 9, -92]), "#f6cf6b")
  pen.line(points([0, -92, 0, -116, 0, -104, -9, -104, 9, -104]), ink, 1.4)
  for brick in points([-40, -70, -30, -132, 22, -76, 30, -30]) {
    pen.line([brick, brick + Vector(11.0, 0.0)], "#d3c3a3", 4.0)
  }
}

fn sail(pen: Pen) {
  pen.shape(points([26, 0, 124, 0, 124, 28, 26, 22]), paper, width: 1.4)
  for x in [46.0, 66.0, 86.0, 105.0] {
    pen.line(points([x, 0, x, 20.0 + x / 16.0]), "#a68a66", 1.2)
  }

  pen.line(points([0, 0, 128, 0]), "#5b3d28", 4.5)
}

// The sacks that stop the stone.
pub fn draw_sacks(pen: Pen, ground: Ground) {
  yard = ground.point_at(F64(hills.mill) + 58.0)
  for offset in points([12, -24, 0, 0, 26, 0]) {
    pen.at(yard + offset, () => {
      pen.shape(
        points([
          -13, 1, -16, -12, -11, -25, -3, -29, -7, -35, 7, -35, 3, -29, 11, -25, 16, -12, 13, 1,
        ]),
        "#e3c993",
      )
      pen.line(points([-4, -29, 4, -29]), "#b4492f", 2.4)
    })
  }
}
