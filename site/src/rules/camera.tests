import ./grip { ends }
import ./hills { Hill }
import ./layout { Layout, Piece }
import ./vector { Vector }

const desktop = Camera.home(Vector(1280.0, 660.0))
const block = Vector(186.0, -44.0)
const mill = Vector(1520.0, 400.0)

test "a desktop starts with the whole hill, and a phone with the block" {
  phone = Camera.home(Vector(390.0, 500.0))
  expect desktop.shows(block) and desktop.shows(mill)
  expect phone.shows(block) and not phone.shows(mill)
}

test "zooming keeps the point under the pointer" {
  pointer = Vector(500.0, 300.0)
  zoomed = desktop.dragged(pointer, pointer, 2.0)
  expect zoomed.scale == desktop.scale * 2.0
  expect zoomed.to_world(pointer).distance_to(desktop.to_world(pointer)) < 1e-9
}

test "on a phone, a pinch on the block from the widest view ends on the block" {
  var phone = Camera.home(Vector(390.0, 400.0)).aimed(block, 0.0)
  fingers = phone.to_pixel(block)
  for _ in 0..30 { phone = phone.dragged(fingers, fingers, 1.1) }

  expect phone.scale == 4.0 and phone.shows(block)
}

test "the hill can't be dragged or zoomed out of sight" {
  expect desktop.dragged(Vector {}, Vector(9000.0, 9000.0), 0.01) == desktop
}

// Anything from a small phone to a large monitor.
fn canvas(width: u8, height: u8) -> Vector {
  Vector(300.0 + 10.0 * F64(width), 150.0 + 6.0 * F64(height))
}

test "the camera can show any piece, wherever it's pushed" (hill: Hill, width: u8, height: u8) {
  home = Camera.home(canvas(width, height))
  for x in 0..1600 by 40 {
    for piece in [Piece.chisel(x, -9000), Piece.chisel(x, 9000), Piece.ramp(x, x + 100)] {
      set_out = Layout(hill, [piece])
      (start, end) = ends(set_out, set_out.pieces.first() else continue)
      for scale in [home.scale, 4.0] {
        expect home.aimed(start, scale).shows(start) and home.aimed(end, scale).shows(end)
      }
    }
  }
}

test "after any gestures, zooming in keeps the point under the pointer" (
  width: u8,
  height: u8,
  gestures: List<(u8, u8, u8)>,
) {
  var seen = Camera.home(canvas(width, height))
  widest = seen.aimed(block, 0.0)
  for (across, down, spread) in gestures {
    pointer = Vector(seen.size.x * F64(across), seen.size.y * F64(down)) / 255.0
    zoom = 0.5 + F64(spread) / 128.0
    closer = seen.dragged(pointer, pointer, max(zoom, 1.01))
    expect closer.to_world(pointer).distance_to(seen.to_world(pointer)) < 1e-6
    seen = seen.dragged(pointer, seen.size - pointer, zoom)

    // Nothing leads beyond the widest view.
    corner = widest.to_pixel(seen.to_world(Vector {}))
    opposite = widest.size - widest.to_pixel(seen.to_world(seen.size))
    expect [corner.x, corner.y, opposite.x, opposite.y].all(margin => margin > -1e-6)
  }
}
