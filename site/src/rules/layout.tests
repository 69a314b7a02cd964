import ./hills { Hill }
import ./samples { chisel_near_track }

test "a piece is kept on the hill, and a surplus one is left out" {
  layout = Layout(:ditch, [:chisel(0, 900), :ramp(1300, 9000), :ramp(400, 500), :chisel(640, -900)])
  expect layout.pieces == [:chisel(240, -5), :ramp(1100, 1380), :chisel(640, 55)]
  expect layout.spare(:chisel) == 3 and layout.spare(:ramp) == 0
}

test "a ramp that lies flat on a slope changes nothing" {
  expect Layout(:ditch, [:ramp(300, 500)]).roll() == Layout(:ditch).roll()
}

test "any pieces at all can be rolled past" (hill: Hill, pieces: List<Piece>) {
  layout = Layout(hill, pieces)
  expect Layout(hill, layout.pieces) == layout
  expect layout.roll().cuts.size <= hill.chisels
}

test "each cut is traced to its own piece, with ramps and idle chisels in between" {
  layout = Layout(:ditch, [:ramp(780, 960), :chisel(400, -90), :chisel(255, -48)])
  trip = layout.roll()
  expect layout.cut_by(0, trip) is none and layout.cut_by(1, trip) is none
  expect layout.cut_by(2, trip)?.kilograms == 31
}

test "twelve chisels in one place each leave the stone no larger" {
  trip = Layout(:rise, List.filled(12, Piece.chisel(240, -9))).roll()
  expect trip.cuts.size == 12
  for i in 1..12 { expect trip.cuts[i].rest.area <= trip.cuts[i - 1].rest.area }
}

test "the spent pieces are the chisels that have cut, and at the start there are none" (
  hill: Hill,
  tips: List<(u8, u8)>,
) {
  var layout = Layout(hill, [:ramp(780, 960)])
  for (across, down) in tips { _ = layout.add(chisel_near_track(across, down)) }

  trip = layout.roll()
  ramps = layout.pieces.count(piece => piece.kind() == :ramp)
  for index in 0..layout.pieces.size {
    expect layout.since_cut(index, trip, 0.0) is none
    for latest, cut in trip.cuts {
      has_cut = trip.cuts[..=latest].any(made => made.chisel + ramps == index)
      expect (layout.since_cut(index, trip, cut.frame.time) is not none) == has_cut
    }
  }
}
