import ./hills { Hill }
import ./layout { Layout }
import ./piece { Piece }
import ./stone { Stone }
import ./vector { Area, Vector }

const desktop = Camera.home(Vector(1280.0, 660.0))
pub const block = Vector(186.0, -44.0)
pub const mill = Vector(1520.0, 400.0)

test "a desktop starts with the whole hill, and a phone with the block" {
  phone = Camera.home(Vector(390.0, 500.0))
  expect desktop.has_well_in_view(block) and desktop.has_well_in_view(mill)
  expect phone.has_well_in_view(block) and not phone.has_well_in_view(mill)
}

test "zooming keeps the point under the pointer" {
  pointer = Vector(500.0, 300.0)
  zoomed = desktop.dragged(pointer, pointer, 2.0)
  expect zoomed.scale == desktop.scale * 2.0
  expect zoomed.to_world(pointer).distance_to(desktop.to_world(pointer)) < 1e-9
}

test "on a phone, a pinch on the block from the widest view ends on the block" {
  var phone = Camera.home(Vector(390.0, 400.0)).widest(block)
  fingers = phone.to_pixel(block)
  for _ in 0..30 { phone = phone.dragged(fingers, fingers, 1.1) }

  expect phone.scale == 4.0 and phone.has_well_in_view(block)
}

test "the hill can't be dragged or zoomed out of sight" {
  expect desktop.dragged(Vector {}, Vector(9000.0, 9000.0), 0.01) == desktop
}

// Anything from a small phone to a large monitor.
pub fn canvas_of(width: u8, height: u8) -> Vector {
  Vector(300.0 + 10.0 * F64(width), 150.0 + 6.0 * F64(height))
}

// The zoom buttons, and the cards if the window is wide.
pub fn covers_on(size: Vector) -> List<Area> {
  var covers: List<Area> = [Area.around(size - Vector(112.0, 40.0), size)]
  if size.x > 960.0 {
    covers.push(Area.around(Vector(16.0, size.y - 200.0), Vector(16.0 + 0.34 * size.x, size.y)))
    covers.push(Area.around(Vector(size.x - 305.0, 16.0), Vector(size.x, 182.0)))
  }

  covers
}

// Whether the point is on the canvas and behind no cover, with this many pixels to spare.
pub fn is_uncovered(seen: Camera, covers: [Area], point: Vector, spare: F64) -> Bool {
  spot = Area.around(seen.to_pixel(point), seen.to_pixel(point), margin: spare)
  Area.around(Vector {}, seen.size).holds(spot) and not covers.any(cover => cover.overlaps(spot))
}

pub fn is_line_uncovered(seen: Camera, covers: [Area], line: (Vector, Vector), spare: F64) -> Bool {
  points = List.filled_by(101, i => line.0.toward(line.1, F64(i) / 100.0))
  points.all(point => is_uncovered(seen, covers, point, spare))
}

test "the camera can show any piece, wherever it's pushed" (hill: Hill, width: u8, height: u8) {
  home = Camera.home(canvas_of(width, height))
  for x in 0..1600 by 40 {
    for piece in [Piece.chisel(x, -9000), Piece.chisel(x, 9000), Piece.ramp(x, x + 100)] {
      placed = Layout(hill, [piece]).pieces.first() else continue
      (start, end) = placed.ends(hill)
      for scale in [home.scale, 4.0] {
        expect home.looking_at(start, scale).has_well_in_view(start)
          and home.looking_at(end, scale).has_well_in_view(end)
      }
    }
  }
}

test "after any gestures, zooming in keeps the point under the pointer" (
  width: u8,
  height: u8,
  gestures: List<(u8, u8, u8)>,
) {
  var seen = Camera.home(canvas_of(width, height))
  widest = seen.widest(block)
  for (across, down, spread) in gestures {
    pointer = Vector(seen.size.x * F64(across), seen.size.y * F64(down)) / 255.0
    zoom = 0.5 + F64(spread) / 128.0
    closer = seen.dragged(pointer, pointer, max(zoom, 1.01))
    expect closer.to_world(pointer).distance_to(seen.to_world(pointer)) < 1e-6
    seen = seen.dragged(pointer, seen.size - pointer, zoom)

    // Nothing leads beyond the widest view.
    corner = widest.to_pixel(seen.to_world(Vector {}))
    opposite = widest.size - widest.to_pixel(seen.to_world(seen.size))
    expect [corner.x, corner.y, opposite.x, opposite.y].all(margin => margin > -1e-6)
  }
}

test "the whole hill stays in view on a canvas of any other height, wherever the stone is" (
  width: u8,
  height: u8,
  new_height: u8,
) {
  home = Camera.home(canvas_of(width, height))
  widest = home.widest(block)

  // Where home is the whole hill, there's no "Show all" to choose.
  if widest == home { return }
  seen = widest.resized(canvas_of(width, new_height))
  for stone in [block, mill] {
    followed = seen.looking_at(stone, seen.scale)
    expect followed.shows_all()
      and followed.has_well_in_view(block)
      and followed.has_well_in_view(mill)
  }
}

// The first landing only lays the block on the slope, so this follows it on to the second.
test "on any phone's canvas, each hill opens with all of the block's first swing in clear view" (
  hill: Hill,
  wider: u8,
  taller: u8,
) {
  home = Camera.home(Vector(320.0 + 2.5 * F64(wider), 128.0 + 3.0 * F64(taller)))
  (covers, trip) = (covers_on(home.size), Layout(hill).roll())
  for frame in trip.frames.filter(frame => frame.time <= trip.thuds[1].time) {
    for corner in Stone.block().corners {
      expect is_line_uncovered(home, covers, (frame.pose.origin, frame.pose.place(corner)), 4.0)
    }
  }
}
