// The sky and the distant downs. The day wears on from one hill to the next.
import browser
import ../rules/hills { Hill }
import ../rules/vector { Vector }
import ./pen { Pen, ink, points, scatter }

table Light | zenith: Str | horizon: Str | far: Str  | near: Str | sun_x: F64 | sun_y: F64 {
  dawn      | "#a5cfdf"   | "#fde7c4"    | "#c3d3c4" | "#a9c49f" | 760.0      | 10.0
  morning   | "#8fc6e2"   | "#eef3da"    | "#b4d0c6" | "#9cc199" | 820.0      | -70.0
  noon      | "#7dbde4"   | "#e2f2ec"    | "#aacdc9" | "#98c28f" | 900.0      | -120.0
  afternoon | "#93c2d6"   | "#f9efc6"    | "#c5d0b0" | "#b3c388" | 1020.0     | -70.0
  evening   | "#b3bfd8"   | "#ffdca4"    | "#dcc7a4" | "#c0bb85" | 1120.0     | 30.0
  sunset    | "#b3a5cf"   | "#ffc39b"    | "#d5aca8" | "#b5a68d" | 1190.0     | 150.0
}

pub fn draw(pen: Pen, hill: Hill, clock: F64) {
  light = Light.all[Int(hill)]
  wash = pen.context.create_linear_gradient(0, -260, 0, 230)
  wash.add_color_stop(0, light.zenith)
  wash.add_color_stop(1, light.horizon)
  pen.context.fill_style = wash
  pen.context.fill_rect(-3000, -4000, 7600, 8000)

  sun = Vector(light.sun_x, light.sun_y)
  for radius in [130.0, 90.0, 62.0] { pen.disc(sun, radius, "#fff6d526") }

  pen.disc(sun, 42.0, "#fffbe6")
  for i in 0..7 { cloud(pen, i, clock) }

  downs(pen, 185.0, F64(Int(hill)), light.far)
  downs(pen, 290.0, F64(Int(hill)) + 2.4, light.near)
  for x in [1085.0, 1130.0, 1240.0] {
    pen.at(skyline(x, 300.0, F64(Int(hill)) + 2.4), scale: 0.5, () => sheep(pen, (clock + x).sin()))
  }
}

fn cloud(pen: Pen, index: Int, clock: F64) {
  x = (F64(index) * 390.0 + clock * (3.0 + 4.0 * scatter(index, 1))).floor_mod(2700.0) - 500.0
  pen.at(
    Vector(x, -160.0 + 210.0 * scatter(index, 2)),
    scale: 0.6 + 0.6 * scatter(index, 3),
    () => {
      pen.context.begin_path()
      pen.context.round_rect(-80, -6, 160, 30, 15)
      pen.context.round_rect(-52, -28, 52, 52, 26)
      pen.context.round_rect(-20, -44, 68, 68, 34)
      pen.context.fill_style = "#ffffff8c"
      pen.context.fill()
    },
  )
}

fn downs(pen: Pen, level: F64, phase: F64, color: Str) {
  var ridge = List.filled_by(160, i => skyline(F64(i) * 30.0 - 1500.0, level, phase))
  ridge.extend([Vector(4600.0, 900.0), Vector(-3000.0, 900.0)])
  pen.fill(ridge, color)
  for copse in 0..8 {
    for tree in 0..3 {
      x = 400.0 + 1400.0 * scatter(copse, level.to_int_clamped()) + 13.0 * F64(tree)
      pen.disc(skyline(x, level - 4.0, phase), 7.0 + 7.0 * scatter(copse, tree), color)
    }
  }
}

fn skyline(x: F64, level: F64, phase: F64) -> Vector {
  Vector(x, level + 38.0 * (x / 230.0 + phase).sin() + 14.0 * (x / 97.0 + 2.0 * phase).sin())
}

fn sheep(pen: Pen, nod: F64) {
  for x in [-8.0, 8.0] { pen.line(points([x, 3, x, -12]), ink, 2.6) }

  fleece = points([-9, -17, 0, -21, 9, -18, 4, -14, -4, -14])
  for curl in fleece { pen.disc(curl, 9.2, "#6d6257") }

  for curl in fleece { pen.disc(curl, 8.0, "#fbf6e9") }

  pen.line([Vector(-16.0, -17.0), Vector(-22.0, -11.0 + 3.0 * nod)], ink, 8.0)
}
