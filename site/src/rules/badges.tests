import ./forecast { foreseen }
import ./hills { Hill }
import ./piece { Piece }
import ./samples { chisels_at, scattered, twelve_chisels }

const desktop = Camera.home(Vector(1280.0, 684.0))
const phone = Camera.home(Vector(390.0, 300.0))

fn badges_on(set_out: Layout, camera: Camera, taken: [Area] = []) -> List<Badge> {
  badges(set_out, foreseen(set_out.roll()), camera, taken).sorted_by(badge => badge.piece)
}

test "each chisel bears the number of its cut, and not of its place in the layout" {
  expect badges_on(Layout(:rise, twelve_chisels()), desktop).map(badge => badge.number)
    == [1, 2, 3, 4, 6, 5, 10, 7, 8, 9, 11, 12]
}

test "a chisel that will cut out of sight has no number" {
  set_out = Layout(:bank, chisels_at([(450, 45), (410, 25), (320, -50), (255, -48), (1380, 420)]))
  expect set_out.roll().cuts.size == 5
  expect badges_on(set_out, desktop).map(badge => (badge.piece, badge.number))
    == [(0, 4), (1, 3), (2, 2), (3, 1)]
}

fn expect_legible(set_out: Layout, camera: Camera) {
  found = badges_on(set_out, camera)
  expect found.size == foreseen(set_out.roll()).cuts.size
  for i, badge in found {
    expect found[..i].all(other => other.center.distance_to(badge.center) >= 19.0)
    expect badge.pin == camera.to_pixel(set_out.pieces[badge.piece].ends(set_out.hill).1)
    if camera.has_well_in_view(camera.to_world(badge.pin)) {
      expect 9.0 <= badge.center.x <= camera.size.x - 9.0
      expect 9.0 <= badge.center.y <= camera.size.y - 9.0
    }

    for tip in set_out.course().chisels {
      for along in [0.0, 19.0, 38.0] {
        expect camera.to_pixel(tip + Vector(along, 0.0)).distance_to(badge.center) >= 9.5
      }
    }
  }
}

test "no number hides another, or a chisel, even with twelve in one place" {
  pieces = each(twelve_chisels(), List.filled(12, Piece.chisel(255, -48)))
  expect_legible(Layout(:rise, pieces), each(desktop, phone, phone.widest(phone.center)))
}

test "nor does it in any layout, at any zoom" (
  hill: Hill,
  ramps: List<(u8, u8)>,
  tips: List<(u8, u8)>,
  zoom: u8,
) {
  expect_legible(scattered(hill, ramps, tips), phone.looking_at(phone.center, F64(zoom) / 64.0))
}

test "a number moves out of a tag's way" {
  set_out = Layout(:bank, [:chisel(255, -48)])
  usual = badges_on(set_out, desktop)[0].center
  moved = badges_on(set_out, desktop, taken: [Area.around(usual, usual, margin: 5.0)])[0].center
  expect moved.distance_to(usual) >= 14.5
}
