import ./layout { Layout }

test "a corner's trail ends where it's cut off, and two more begin there" {
  trip = Layout(:bank, [:chisel(254, -60)]).roll()
  cut = trip.cuts[0]
  found = trails(trip)
  expect found.size == 6
  expect found.count(trail => trail.path.last() == cut.frame.pose.place(cut.chip[1])) == 1
  expect found[4].path[0].distance_to(cut.frame.pose.place(cut.chip[0])) < 1e-9
  expect found[5].path[0].distance_to(cut.frame.pose.place(cut.chip[2])) < 1e-9
}

test "the forecast gives away an early stop, but not an arrival" {
  stuck = Layout(:bank).roll()
  expect foreseen(stuck) == stuck and stops_in_sight(stuck)
  won = Layout(:bank, [
    :chisel(254, -60), :chisel(301, -71), :chisel(424, 44), :chisel(450, 120), :chisel(690, 249),
  ]).roll()
  expect won.has_arrived and not foreseen(won).has_arrived and not stops_in_sight(foreseen(won))
}
