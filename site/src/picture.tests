// How tests look at the canvas and point at it, in the hill's own units.
import test_tabs { BoundingBox, BrowserTab, TestColor, css, wait }
import ./helpers { saved_pieces, settle }
import ./rules/camera { Camera, is_line_uncovered, is_uncovered }
import ./rules/run { Frame }
import ./rules/vector { Area, Vector }

pub const sharp_handle = TestColor { r: 0xa8, g: 0x3f, b: 0x28, a: 255 }
const chalk = TestColor { r: 0xd4, g: 0x14, b: 0x8c, a: 255 }

pub fn hillside() -> Text { css("#hillside") }

pub fn area_of(box: BoundingBox) -> Area {
  Area.around(Vector(box.x, box.y), Vector(box.x + box.width, box.y + box.height))
}

// What the player can see of the hill. `covers` are the cards and buttons, in the canvas's pixels.
pub data Picture { tab: BrowserTab, camera: Camera, covers: List<Area> }

// The picture as a hill opens, and until someone pans or zooms.
pub fn Picture.at_home(tab: BrowserTab) -> Picture {
  canvas = tab.bounding_box(hillside())
  corner = Vector(canvas.x, canvas.y)
  covers = tab.bounding_boxes(css(".stage button, .report, .stone-card")).map(box => {
    Area { low: area_of(box).low - corner, high: area_of(box).high - corner }
  })

  Picture { tab, camera: Camera.home(Vector(canvas.width.round(), canvas.height.round())), covers }
}

// A replay that's paused at this frame, once the camera has caught up with the stone.
pub fn Picture.in_replay(tab: BrowserTab, frame: Frame) -> Picture {
  wait(2s)
  Picture.at_home(tab).close_up(frame)
}

pub fn Picture.close_up(self, frame: Frame) -> Picture {
  Picture { ..self, camera: Camera.close_up(@camera.size, frame.pose.origin) }
}

// Waits for the camera to come to rest, and finds it to within a pixel or two, by setting a chisel
// at two pixels and seeing where each is saved. Both are undone.
pub fn Picture.surveyed(tab: BrowserTab) -> Picture {
  wait(2s)
  home = Picture.at_home(tab)
  (left_pixel, left) = first_chisel_set(tab, home.open_pixels([0.38, 0.25, 0.1]))
  (right_pixel, right) = first_chisel_set(tab, home.open_pixels([0.68, 0.55, 0.9]))
  (size, scale) = (home.camera.size, left_pixel.distance_to(right_pixel) / left.distance_to(right))
  center = left + (size / 2.0 - left_pixel) / scale
  Picture { ..home, camera: Camera { size, center, scale } }
}

fn Picture.open_pixels(self, columns: [F64]) -> List<Vector> {
  (size, rows) = (@camera.size, [0.4, 0.55, 0.25, 0.7, 0.1, 0.85])
  columns
    .flat_map(
      across => rows.map(down => Vector((size.x * across).round(), (size.y * down).round()))
    )
    .filter(at => not @covers.any(cover => cover.overlaps(Area.around(at, at, margin: 4.0))))
}

fn first_chisel_set(tab: BrowserTab, pixels: [Vector]) -> (Vector, Vector) {
  count = saved_pieces(tab).size
  for at in pixels {
    click_pixel(tab, at)
    if saved_pieces(tab).get(count) is some(:chisel(x, y)) {
      tab.press("ctrl+z")
      return (at, Vector(F64(x), F64(y)))
    }
  }

  panic("the track isn't in view")
}

pub fn Picture.color(self, point: Vector) -> TestColor {
  at = @camera.to_pixel(point)
  @tab.color_at(hillside(), at.x, at.y)
}

pub fn Picture.shows(self, point: Vector) -> Bool { is_uncovered(@camera, @covers, point, 1.0) }

pub fn Picture.shows_line(self, line: (Vector, Vector), spare: F64 = 1.0) -> Bool {
  is_line_uncovered(@camera, @covers, line, spare)
}

pub fn click_pixel(tab: BrowserTab, at: Vector) {
  tab.point_at(hillside(), at.x, at.y)
  tab.pointer_down()
  tab.pointer_up()
}

// The miller's marks are in chalk. This looks all round the pixel, which may be between two dashes.
pub fn has_chalk_near(tab: BrowserTab, at: Vector) -> Bool {
  [0.0, -1.0, 1.0].any(down => {
    [0.0, -2.0, 2.0, 4.0].any(
      across => tab.color_at(hillside(), at.x + across, at.y + down) == chalk
    )
  })
}

// This and the helpers below it go by the picture at home.
pub fn pixel(tab: BrowserTab, x: F64, y: F64) -> Vector {
  Picture.at_home(tab).camera.to_pixel(Vector(x, y))
}

pub fn point_at(tab: BrowserTab, x: F64, y: F64) {
  at = pixel(tab, x, y)
  tab.point_at(hillside(), at.x, at.y)
}

pub fn click_at(tab: BrowserTab, x: F64, y: F64) { click_pixel(tab, pixel(tab, x, y)) }

pub fn color(tab: BrowserTab, x: F64, y: F64) -> TestColor {
  settle()
  Picture.at_home(tab).color(Vector(x, y))
}

// Whether the dark eye in the middle of the stone is drawn here.
pub fn has_stone_at(tab: BrowserTab, x: F64, y: F64) -> Bool {
  color(tab, x, y) == TestColor { r: 0x5d, g: 0x51, b: 0x48, a: 255 }
}

// This looks for the red handle, which is to the right of the tip.
pub fn has_chisel_at(tab: BrowserTab, x: F64, y: F64) -> Bool {
  color(tab, x + 32.0, y) == sharp_handle
}

pub fn has_plank_at(tab: BrowserTab, x: F64, y: F64) -> Bool {
  color(tab, x, y + 5.0) == TestColor { r: 0xe0, g: 0xb1, b: 0x72, a: 255 }
}
