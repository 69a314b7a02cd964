import ./hills { Hill }
import ./layout { Layout }
import ./piece { Piece }
import ./samples { four_chisels_and, last_hills_chisels, the_four }

test "a corner's trail ends where it's cut off, and two more begin there" {
  trip = Layout(:bank, [:chisel(254, -60)]).roll()
  cut = trip.cuts[0]
  found = trails(trip)
  expect found.size == 6
  expect found.count(trail => trail.path.last() == cut.frame.pose.place(cut.chip[1])) == 1
  expect found[4].path[0].distance_to(cut.frame.pose.place(cut.chip[0])) < 1e-9
  expect found[5].path[0].distance_to(cut.frame.pose.place(cut.chip[2])) < 1e-9
}

test "the forecast gives away an early stop, but not an arrival" {
  stuck = Layout(:bank).roll()
  expect foreseen(stuck) == stuck and stops_in_sight(stuck)
  won = Layout(:bank, [
    :chisel(254, -60), :chisel(301, -71), :chisel(424, 44), :chisel(450, 120), :chisel(690, 249),
  ]).roll()
  expect won.has_arrived and not foreseen(won).has_arrived and not stops_in_sight(foreseen(won))
}

test "a cut that's just out of sight doesn't move the stone where it's last seen" {
  trip = Layout(:bank, four_chisels_and(1298, 394)).roll()
  expect 1270.0 < trip.cuts[4].frame.pose.origin.x < 1280.0
  expect foreseen(trip).last().pose == foreseen(Layout(:bank, the_four()).roll()).last().pose
}

test "a cut changes the forecast just if it's in sight" (across: u8, down: u8) {
  pieces = four_chisels_and(1280 + Int(across) % 100, 370 + Int(down) % 100)
  trip = Layout(:bank, pieces).roll()
  is_seen = trip.cuts[4..].any(cut => cut.frame.pose.origin.x < 1260.0)
  expect (foreseen(trip) != foreseen(Layout(:bank, the_four()).roll())) == is_seen
}

test "one more chisel has a cut to show only if it's to spare, and cuts in sight" {
  expect cut_if_added(Layout(:bank), :chisel(255, -48))?.kilograms == 31
  expect cut_if_added(Layout(:bank, the_four()), :chisel(1380, 420)) is none
  full = Layout(:bank, List.filled(5, Piece.chisel(700, 100)))
  expect cut_if_added(full, :chisel(255, -48)) is none
}

// A stone that's round enough to go out of sight, as a rule, and one more chisel on its way there.
fn far_layout(hill: Hill, across: u8, up: u8) -> Layout {
  rounders: List<Piece> = if hill == :rise { last_hills_chisels()[..11] } else { the_four() }
  x = 1120 + Int(across)
  y = hill.ground().y_at(F64(x)).to_int_clamped() - 30 - Int(up) % 100
  Layout(hill, rounders + [Piece.chisel(x, y), :ramp(780, 960)])
}

test "the forecast follows the real roll, right up to the edge of sight" (across: u8, up: u8) {
  trip = far_layout(each(Hill.bank, :rise), across, up).roll()
  forecast = foreseen(trip)
  expect stops_in_sight(forecast) == trip.frames.all(frame => frame.pose.origin.x < 1260.0)
  lost = trip.frames.first_where(frame => frame.pose.origin.x >= 1260.0) else return
  expect forecast.cuts == trip.cuts.filter(cut => cut.frame.time < lost.time)
  last = forecast.last().pose
  expect last.origin.x == 1260.0 and last.angle.is_near(lost.pose.angle, 0.05)
  expect lost.pose.swung(lost.pivot, last.angle - lost.pose.angle).origin.distance_to(last.origin)
    < 1e-9
  for i in 1..forecast.frames.size {
    expect forecast.frames[i].pose.angle.is_near(forecast.frames[i - 1].pose.angle, 0.0501)
  }
}

test "the forecast keeps its word, unless the stone rolls back into sight" (across: u8, up: u8) {
  set_out = far_layout(each(Hill.bank, :rise), across, up)
  trip = set_out.roll()
  lost = trip.frames.find_where(frame => frame.pose.origin.x >= 1260.0) else trip.frames.size
  if trip.frames[lost..].any(frame => frame.pose.origin.x < 1260.0) { return }
  forecast = foreseen(trip)
  tags = List.filled_by(set_out.course().chisels.size, i => tag_of(set_out, i, forecast))
  for chisel, tag in tags {
    if tag is not some(:too_far) {
      expect trip.cuts.any(cut => cut.chisel == chisel) == (tag is none)
    }
  }

  if tags.all(tag => tag is not some(:too_far)) { expect forecast.cuts == trip.cuts }
}
