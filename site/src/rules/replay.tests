import ./hills { Hill }
import ./layout { Layout }

test "the replay lingers on every cut for over half a second, even at ten frames a second" {
  trip = Layout(:bank, [:chisel(254, -60), :chisel(301, -71), :chisel(424, 44)]).roll()
  var times: List<F64> = [0.0]
  for i in 0..300 { times.push(advanced(trip, times[i], 0.1)) }

  expect trip.cuts.size == 3
  for cut in trip.cuts {
    expect times.count(time => time.is_near(cut.frame.time, 0.02)) > 5
  }
}

test "the stone does what its reading says, until it next lands or is cut" (
  hill: Hill,
  tips: List<(u8, u8)>,
) {
  var set_out = Layout(hill)
  for (across, down) in tips {
    _ = set_out.add(:chisel(240 + 2 * Int(across), Int(across) + Int(down) / 2 - 110))
  }

  trip = set_out.roll()
  events = trip.thuds.map(thud => thud.time) + trip.cuts.map(cut => cut.frame.time)
  for i in 1..trip.frames.size {
    (frame, next) = (trip.frames[i - 1], trip.frames[i])
    if frame.spin < 0.01 or events.has(next.time) { continue }
    if reading(trip, frame.time).tips_onward {
      expect next.spin > 0.0 and reading(trip, next.time).tips_onward
    } else {
      center = next.pose.place(trip.stone_at(next.time).center)
      expect center.x <= next.pivot.x and not reading(trip, next.time).tips_onward
    }
  }
}
