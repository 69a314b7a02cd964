import ./grip { ends, extent }
import ./hills { Hill }
import ./layout { Layout, Piece }
import ./stone { Stone }
import ./vector { Area, Vector }

const desktop = Camera.home(Vector(1280.0, 660.0))
const block = Vector(186.0, -44.0)
const mill = Vector(1520.0, 400.0)

test "a desktop starts with the whole hill, and a phone with the block" {
  phone = Camera.home(Vector(390.0, 500.0))
  expect desktop.shows(block) and desktop.shows(mill)
  expect phone.shows(block) and not phone.shows(mill)
}

test "zooming keeps the point under the pointer" {
  pointer = Vector(500.0, 300.0)
  zoomed = desktop.dragged(pointer, pointer, 2.0)
  expect zoomed.scale == desktop.scale * 2.0
  expect zoomed.to_world(pointer).distance_to(desktop.to_world(pointer)) < 1e-9
}

test "on a phone, a pinch on the block from the widest view ends on the block" {
  var phone = Camera.home(Vector(390.0, 400.0)).aimed(block, 0.0)
  fingers = phone.to_pixel(block)
  for _ in 0..30 { phone = phone.dragged(fingers, fingers, 1.1) }

  expect phone.scale == 4.0 and phone.shows(block)
}

test "the hill can't be dragged or zoomed out of sight" {
  expect desktop.dragged(Vector {}, Vector(9000.0, 9000.0), 0.01) == desktop
}

// Anything from a small phone to a large monitor.
fn canvas(width: u8, height: u8) -> Vector {
  Vector(300.0 + 10.0 * F64(width), 150.0 + 6.0 * F64(height))
}

test "the camera can show any piece, wherever it's pushed" (hill: Hill, width: u8, height: u8) {
  home = Camera.home(canvas(width, height))
  for x in 0..1600 by 40 {
    for piece in [Piece.chisel(x, -9000), Piece.chisel(x, 9000), Piece.ramp(x, x + 100)] {
      set_out = Layout(hill, [piece])
      (start, end) = ends(set_out, set_out.pieces.first() else continue)
      for scale in [home.scale, 4.0] {
        expect home.aimed(start, scale).shows(start) and home.aimed(end, scale).shows(end)
      }
    }
  }
}

test "after any gestures, zooming in keeps the point under the pointer" (
  width: u8,
  height: u8,
  gestures: List<(u8, u8, u8)>,
) {
  var seen = Camera.home(canvas(width, height))
  widest = seen.aimed(block, 0.0)
  for (across, down, spread) in gestures {
    pointer = Vector(seen.size.x * F64(across), seen.size.y * F64(down)) / 255.0
    zoom = 0.5 + F64(spread) / 128.0
    closer = seen.dragged(pointer, pointer, max(zoom, 1.01))
    expect closer.to_world(pointer).distance_to(seen.to_world(pointer)) < 1e-6
    seen = seen.dragged(pointer, seen.size - pointer, zoom)

    // Nothing leads beyond the widest view.
    corner = widest.to_pixel(seen.to_world(Vector {}))
    opposite = widest.size - widest.to_pixel(seen.to_world(seen.size))
    expect [corner.x, corner.y, opposite.x, opposite.y].all(margin => margin > -1e-6)
  }
}

test "the whole hill stays in view on a canvas of any other height, wherever the stone is" (
  width: u8,
  height: u8,
  new_height: u8,
) {
  home = Camera.home(canvas(width, height))
  widest = home.aimed(block, 0.0)

  // Where home is the whole hill, there's no "Show all" to choose.
  if widest == home { return }
  seen = widest.resized(canvas(width, new_height))
  for stone in [block, mill] {
    followed = seen.aimed(stone, seen.scale)
    expect followed.shows_all() and followed.shows(block) and followed.shows(mill)
  }
}

test "a view that already shows a step is left as it is" {
  expect desktop.showing([Area.around(block, block, margin: 10.0)], []) == desktop
}

// The zoom buttons, and the cards if the window is wide.
fn covers_on(size: Vector) -> List<Area> {
  var covers: List<Area> = [Area.around(size - Vector(112.0, 40.0), size)]
  if size.x > 960.0 {
    covers.push(Area.around(Vector(16.0, size.y - 200.0), Vector(16.0 + 0.34 * size.x, size.y)))
    covers.push(Area.around(Vector(size.x - 305.0, 16.0), Vector(size.x, 182.0)))
  }

  covers
}

test "both ends of any step are brought into view, clear of the cards" (
  hill: Hill,
  from: (u8, u8),
  to: (u8, u8),
  zoom: u8,
) {
  (width, height) = each((1366.0, 530.0), (961.0, 330.0), (390.0, 300.0), (320.0, 128.0))
  size = Vector(width, height)
  covers = covers_on(size)
  set_out =
    Layout(hill, [from, to].map(((x, y)) => Piece.chisel(240 + 5 * Int(x), 3 * Int(y) - 150)))
  tips = set_out.pieces.map(piece => ends(set_out, piece))
  start = Camera.home(size).aimed(mill, F64(zoom) / 60.0)
  seen = start.showing(tips.map(((tip, end)) => Area.around(tip, end, margin: 10.0)), covers)
  for point in tips.flat_map(((tip, end)) => [tip, end]) {
    expect seen.shows(point) and is_uncovered(seen, covers, point, 1.0)
  }
}

test "on the smallest canvas, a move along the whole hill is kept clear of the zoom buttons" {
  (top, bottom) = (Vector(240.0, -140.0), Vector(1353.0, 213.0))
  buttons = Area.around(Vector(208.0, 88.0), Vector(320.0, 128.0))
  places = [top, bottom].map(point => Area.around(point, point, margin: 10.0))
  seen = Camera.home(Vector(320.0, 128.0)).showing(places, [buttons])
  expect seen.shows(top) and seen.shows(bottom) and seen.scale > 0.1
  expect seen.to_pixel(bottom).x < 208.0 or seen.to_pixel(bottom).y < 88.0
}

// Whether the point is on the canvas and behind no cover, with this many pixels to spare.
pub fn is_uncovered(seen: Camera, covers: [Area], point: Vector, spare: F64) -> Bool {
  spot = Area.around(seen.to_pixel(point), seen.to_pixel(point), margin: spare)
  Area.around(Vector {}, seen.size).holds(spot) and not covers.any(cover => cover.overlaps(spot))
}

pub fn is_line_uncovered(seen: Camera, covers: [Area], line: (Vector, Vector), spare: F64) -> Bool {
  points = List.filled_by(101, i => line.0.toward(line.1, F64(i) / 100.0))
  points.all(point => is_uncovered(seen, covers, point, spare))
}

test "on any canvas and from any view, a piece is uncovered, and a clear one leaves the view alone" (
  hill: Hill,
  width: u8,
  height: u8,
  zoom: u8,
  gaze: u8,
) {
  size = each(canvas(width, height), Vector(320.0, 128.0), Vector(961.0, 256.0))
  covers = covers_on(size)
  start = Camera.home(size).aimed(block.toward(mill, F64(gaze) / 255.0), F64(zoom) / 60.0)
  for x in 240..=1380 by 60 {
    for piece in [Piece.chisel(x, -9000), Piece.chisel(x, 9000), Piece.ramp(x, x + 280)] {
      set_out = Layout(hill, [piece])
      placed = set_out.pieces.first() else continue
      line = ends(set_out, placed)
      seen = start.uncovering(extent(set_out, placed), covers)
      expect is_line_uncovered(seen, covers, line, 4.0 * seen.scale)
      expect seen.scale <= start.scale + 1e-9
      thickness = if placed.kind() == :chisel { 6.0 } else { 27.0 }
      if is_line_uncovered(start, covers, line, thickness * start.scale) { expect seen == start }
    }
  }
}

// The first landing only lays the block on the slope, so this follows it on to the second.
test "on any phone's canvas, each hill opens with all of the block's first swing in clear view" (
  hill: Hill,
  wider: u8,
  taller: u8,
) {
  home = Camera.home(Vector(320.0 + 2.5 * F64(wider), 128.0 + 3.0 * F64(taller)))
  (covers, trip) = (covers_on(home.size), Layout(hill).roll())
  for frame in trip.frames.filter(frame => frame.time <= trip.thuds[1].time) {
    for corner in Stone.block().corners {
      expect is_line_uncovered(home, covers, (frame.pose.origin, frame.pose.place(corner)), 4.0)
    }
  }
}
