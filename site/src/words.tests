import ./helpers
import ./rules/layout { Layout }

test "the next star is measured from its own weight" {
  expect next_star(:bank, 870) == "Keep 10 kg more for a second star."
  expect next_star(:bank, 900) == "Keep 35 kg more for a third star."
}

test "a stone is said to have rocked back just when it did" (which: u8, across: u8, down: u8) {
  // These stones are round enough to reach the ditch, and there's no ramp over it.
  var chisels = helpers.busiest_pieces().filter(piece => piece.kind() == :chisel)
  chisels[Int(which) % 12] = :chisel(240 + 2 * Int(across), Int(across) + Int(down) / 2 - 110)
  trip = Layout(:rise, chisels).roll()
  var turned_back = 0.0
  for i in 1..trip.frames.size {
    turned_back += max(trip.frames[i - 1].pose.angle - trip.frames[i].pose.angle, 0.0)
  }

  // Between these, it's a twitch that could be called either.
  is_said = how_it_stuck(trip).contains("rocked back")
  if turned_back > 0.02 { expect is_said }
  if turned_back < 1e-5 { expect not is_said }
}
