import ./rules/hills { Hill }
import ./rules/layout { Layout }
import ./rules/piece { Piece }
import ./rules/samples {
  busiest_pieces, chisel_near_track, chisels_at, last_hills_chisels, near_miss, scattered,
  the_three, twelve_chisels,
}

test "the next star is measured from its own weight" {
  expect next_star(:bank, 870) == "Keep 10 kg more for a second star."
  expect next_star(:bank, 900) == "Keep 35 kg more for a third star."
}

test "a stone is said to have rocked back just when it did" (which: u8, across: u8, down: u8) {
  // These stones are round enough to reach the ditch, and there's no ramp over it.
  var chisels = last_hills_chisels()
  chisels[Int(which) % 12] = chisel_near_track(across, down)
  trip = Layout(:rise, chisels).roll()
  var turned_back = 0.0
  for i in 1..trip.frames.size {
    turned_back += max(trip.frames[i - 1].pose.angle - trip.frames[i].pose.angle, 0.0)
  }

  // Between these, it's a twitch that could be called either.
  is_said = how_it_stuck(trip).contains("rocked back")
  if turned_back > 0.02 { expect is_said }
  if turned_back < 1e-5 { expect not is_said }
}

fn reason(hill: Hill, pieces: [Piece]) -> Text? { why_it_stuck(Layout(hill, pieces).roll()) }

test "a stone that's too slow is told which corner stopped it, and by how much" {
  expect reason(:bank, []) == "It stuck on a red corner, with spin 1.3 where it needed 1.4."
  expect reason(:bank, the_three() + [:chisel(450, 25)])
    == "It stuck on a yellow corner, with spin 1.8 where it needed 2.4."
  expect reason(:bank, near_miss())
    == "It stuck on a purple corner, with very nearly the spin it needed."
  expect reason(:rise, chisels_at([(691, 192), (876, 341)]) + [:ramp(340, 437)])
    == "It stuck on an edge, with spin 1.5 where it needed 4.4."
}

test "a stone that stops dead, or arrives, is given no reason" {
  expect reason(:rise, twelve_chisels()) is none
  expect reason(:rise, busiest_pieces()) is none
}

// This finds the swing again from the frames, the landings and the cuts.
test "the reason is about the first swing in which the spin runs out" (
  hill: Hill,
  ramps: List<(u8, u8)>,
  tips: List<(u8, u8)>,
) {
  set_out = scattered(hill, ramps, tips)
  trip = set_out.roll()
  is_too_slow = not trip.has_arrived and how_it_stuck(trip).contains("too slow")
  expect (why_it_stuck(trip) is not none) == is_too_slow
  stall = trip.sticking_point() else return
  spent = trip.frames.first_where(frame => frame.spin <= 0.0) else panic("it never stopped")
  events = trip.thuds.map(thud => thud.time) + trip.cuts.map(cut => cut.frame.time)
  expect events.filter(time => time < spent.time).max() == stall.time

  gauge = reading(trip, stall.time)
  expect gauge.status == :rocks_back and gauge.spin <= gauge.needed
  if stall.corner is some(corner) {
    expect trip.stone_at(stall.time).corners.has(corner)
    expect spent.pose.place(corner).distance_to(spent.pivot) < 1e-5
  } else {
    expect set_out.course().ground.points.has(spent.pivot)
  }
}

test "a step says what it does" {
  tip = Piece.chisel(450, 25)
  expect instruction(:add(:ramp(800, 900))) == "Add a ramp at the dashed outline."
  expect instruction(:move(tip, :chisel(450, 24))) == "Move the circled chisel 1 unit up."
  expect instruction(:move(tip, :chisel(442, 49)))
    == "Move the circled chisel 8 units left and 24 units down."
  expect instruction(:move(:ramp(800, 900), :ramp(700, 900)))
    == "Move the circled ramp to the dashed outline."
  expect instruction(:remove(tip)) == "Remove the circled chisel."
}
