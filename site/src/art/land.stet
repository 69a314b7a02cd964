// The hill itself, cut through like a cake, and what grows on it.
import ../rules/ground { Ground }
import ../rules/vector { Vector }
import ./pen { Pen, ink, points, scatter }

// How deep each layer starts, and its color.
const layers: List<(F64, Text)> = [
  (0.0, "#76a443"), (15.0, "#557f36"), (23.0, "#9a6f48"), (85.0, "#895f3f"), (190.0, "#775138"),
  (330.0, "#654432"),
]

pub fn draw(pen: Pen, ground: Ground) {
  for (depth, color) in layers { pen.fill(layer(ground, depth), color) }

  for i in 0..90 { pebble(pen, ground, i) }

  pen.line(ground.points, "#3f6429", 2.0)
  for i in 0..80 { tuft(pen, ground, i) }
}

// The deeper a layer is, the less it follows the surface.
fn layer(ground: Ground, depth: F64) -> List<Vector> {
  top = if depth < 50.0 {
    ground.points.map(point => point + Vector(0.0, depth))
  } else {
    List.filled_by(160, i => {
      x = F64(i) * 30.0 - 1500.0
      level = [-90.0, -45.0, 0.0, 45.0, 90.0].sum(offset => ground.y_at(x + offset)) / 5.0
      Vector(x, level + depth + 8.0 * (x / 70.0 + depth).sin())
    })
  }

  top + [Vector(4600.0, 4000.0), Vector(-3000.0, 4000.0)]
}

fn pebble(pen: Pen, ground: Ground, index: Int) {
  place = ground.point_at(1800.0 * scatter(index, 4) - 60.0)
    + Vector(0.0, 50.0 + 560.0 * scatter(index, 5))
  pen.at(place, angle: 6.0 * scatter(index, 6), scale: 0.5 + scatter(index, 7), () => {
    color = if index % 3 == 0 { "#00000018" } else { "#ffe9c422" }
    pen.fill(points([-9, -2, -4, -6, 6, -5, 10, 1, 4, 6, -6, 5]), color)
  })
}

fn tuft(pen: Pen, ground: Ground, index: Int) {
  pen.at(ground.point_at(1800.0 * scatter(index, 8) - 60.0), () => {
    pen.line(points([-4, -6, 0, 1, 0, -8, 1, 1, 5, -5]), "#4c7a30", 1.4)
    if index % 4 == 0 {
      pen.disc(Vector(0.0, -9.0), 2.4, if index % 8 == 0 { "#fffdf2" } else { "#f6cf4b" })
    }
  })
}

pub fn draw_tree(pen: Pen, clock: F64) { pen.at(Vector(52.0, 0.0), () => tree(pen, clock)) }

fn tree(pen: Pen, clock: F64) {
  pen.shape(points([-15, 4, -9, -20, -9, -110, 8, -110, 9, -20, 15, 4]), "#7d5638")
  sway = Vector(2.0 * (clock * 0.8).sin(), 0.0)
  boughs = points([-42, -112, 40, -116, 0, -108, -22, -146, 22, -148])
  for bough in boughs { pen.disc(bough + sway, 33.6, ink) }

  for bough in boughs { pen.disc(bough + sway, 32.0, "#4f8039") }

  for bough in boughs { pen.disc(bough + sway + Vector(4.0, -6.0), 23.0, "#659645") }

  for apple in points([-44, -104, -12, -150, 30, -138, 46, -104, 4, -100]) {
    pen.disc(apple + sway, 4.0, "#d9533b")
  }
}
