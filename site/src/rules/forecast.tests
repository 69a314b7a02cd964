import ./layout { Layout, Piece }

test "a corner's trail ends where it's cut off, and two more begin there" {
  trip = Layout(:bank, [:chisel(254, -60)]).roll()
  cut = trip.cuts[0]
  found = trails(trip)
  expect found.size == 6
  expect found.count(trail => trail.path.last() == cut.frame.pose.place(cut.chip[1])) == 1
  expect found[4].path[0].distance_to(cut.frame.pose.place(cut.chip[0])) < 1e-9
  expect found[5].path[0].distance_to(cut.frame.pose.place(cut.chip[2])) < 1e-9
}

test "the forecast gives away an early stop, but not an arrival" {
  stuck = Layout(:bank).roll()
  expect foreseen(stuck) == stuck and stops_in_sight(stuck)
  won = Layout(:bank, [
    :chisel(254, -60), :chisel(301, -71), :chisel(424, 44), :chisel(450, 120), :chisel(690, 249),
  ]).roll()
  expect won.has_arrived and not foreseen(won).has_arrived and not stops_in_sight(foreseen(won))
}

const four: List<Piece> = [:chisel(255, -48), :chisel(320, -50), :chisel(410, 25), :chisel(450, 45)]

fn four_and(x: Int, y: Int) -> Layout { Layout(:bank, four + [Piece.chisel(x, y)]) }

test "a cut that's just out of sight doesn't move the stone where it's last seen" {
  trip = four_and(1298, 394).roll()
  expect 1270.0 < trip.cuts[4].frame.pose.origin.x < 1280.0
  expect foreseen(trip).last().pose == foreseen(Layout(:bank, four).roll()).last().pose
}

test "a cut changes the forecast just if it's in sight" (across: u8, down: u8) {
  trip = four_and(1280 + Int(across) % 100, 370 + Int(down) % 100).roll()
  is_seen = trip.cuts[4..].any(cut => cut.frame.pose.origin.x < 1260.0)
  expect (foreseen(trip) != foreseen(Layout(:bank, four).roll())) == is_seen
}
