import ./camera { block, canvas_of, covers_on, is_line_uncovered, is_uncovered, mill }
import ./hills { Hill }
import ./layout { Layout }

test "a view that already shows a step is left as it is" {
  desktop = Camera.home(Vector(1280.0, 660.0))
  expect view_of_step(desktop, :bank, :add(:chisel(186, -44)), []) == desktop
}

test "both ends of any step are brought into view, clear of the cards" (
  hill: Hill,
  from: (u8, u8),
  to: (u8, u8),
  zoom: u8,
) {
  (width, height) = each((1366.0, 530.0), (961.0, 330.0), (390.0, 300.0), (320.0, 128.0))
  size = Vector(width, height)
  covers = covers_on(size)
  set_out =
    Layout(hill, [from, to].map(((x, y)) => Piece.chisel(240 + 5 * Int(x), 3 * Int(y) - 150)))
  tips = set_out.pieces.map(piece => piece.ends(hill))
  start = Camera.home(size).looking_at(mill, F64(zoom) / 60.0)
  seen = view_of_step(start, hill, :move(set_out.pieces[0], set_out.pieces[1]), covers)
  for point in tips.flat_map(((tip, end)) => [tip, end]) {
    expect seen.has_well_in_view(point) and is_uncovered(seen, covers, point, 1.0)
  }
}

test "on the smallest canvas, a move along the whole hill is kept clear of the zoom buttons" {
  (top, bottom) = (Vector(240.0, -140.0), Vector(1353.0, 213.0))
  buttons = Area.around(Vector(208.0, 88.0), Vector(320.0, 128.0))

  // The first chisel's tip is at `top`, and the second's handle ends at `bottom`.
  step = Step.move(:chisel(240, -140), :chisel(1315, 213))
  seen = view_of_step(Camera.home(Vector(320.0, 128.0)), :bank, step, [buttons])
  expect seen.has_well_in_view(top) and seen.has_well_in_view(bottom) and seen.scale > 0.1
  expect seen.to_pixel(bottom).x < 208.0 or seen.to_pixel(bottom).y < 88.0
}

test "on any canvas and from any view, a piece is uncovered, and a clear one leaves the view alone" (
  hill: Hill,
  width: u8,
  height: u8,
  zoom: u8,
  gaze: u8,
) {
  size = each(canvas_of(width, height), Vector(320.0, 128.0), Vector(961.0, 256.0))
  covers = covers_on(size)
  start = Camera.home(size).looking_at(block.toward(mill, F64(gaze) / 255.0), F64(zoom) / 60.0)
  for x in 240..=1380 by 60 {
    for piece in [Piece.chisel(x, -9000), Piece.chisel(x, 9000), Piece.ramp(x, x + 280)] {
      set_out = Layout(hill, [piece])
      placed = set_out.pieces.first() else continue
      line = placed.ends(hill)
      seen = view_of_piece(start, hill, placed, covers)
      expect is_line_uncovered(seen, covers, line, 4.0 * seen.scale)
      expect seen.scale <= start.scale + 1e-9
      thickness = if placed.kind() == :chisel { 6.0 } else { 27.0 }
      if is_line_uncovered(start, covers, line, thickness * start.scale) { expect seen == start }
    }
  }
}
