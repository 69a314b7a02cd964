import ./hills { Hill }
import ./layout { Layout }
import ./piece { Piece }
import ./run { Run }
import ./samples { chisel_near_track, chisels_at, scattered }
import ./tumble { Course }

test "the replay lingers on every cut for over half a second, even at ten frames a second" {
  trip = Layout(:bank, [:chisel(254, -60), :chisel(301, -71), :chisel(424, 44)]).roll()
  var times: List<F64> = [0.0]
  for i in 0..300 { times.push(advanced(trip, times[i], 0.1)) }

  expect trip.cuts.size == 3
  for cut in trip.cuts {
    expect times.count(time => time.is_near(cut.frame.time, 0.02)) > 5
  }
}

// A cut is on show while it's the latest one. The replay ends when it reaches the run's duration.
fn expect_every_cut_shown(trip: Run, frames_a_second: Int) {
  var shown = List<Int>(), time = 0.0
  while time < trip.duration() {
    shown.push(trip.cuts_by(time).size)
    time = advanced(trip, time, 1.0 / F64(frames_a_second))
  }

  for cut in 1..=trip.cuts.size {
    expect shown.count(latest => latest == cut) >= frames_a_second / 2
  }
}

test "each of twelve chisels in one place has its cut shown for half a second" {
  trip = Layout(:rise, List.filled(12, Piece.chisel(255, -48))).roll()
  expect trip.cuts.size == 12
  expect_every_cut_shown(trip, each(4, 10, 60, 144))
}

test "so does a cut that's made at speed, at the mill's door" {
  course = Layout(:bank, [:chisel(450, 120)]).course()
  door = tumble.roll(course).cuts[0].frame.pose.origin.x + 0.001
  trip = tumble.roll(Course { ..course, mill: door })
  expect trip.has_arrived and trip.cuts[0].frame.spin > 3.5
  expect_every_cut_shown(trip, each(4, 10, 60, 144))
}

test "so does every cut of any layout" (hill: Hill, tips: List<(u8, u8, Bool)>) {
  set_time_limit(120s)
  var set_out = Layout(hill)
  for (across, down, is_pair) in tips {
    chisel = chisel_near_track(across, down)
    _ = set_out.add(chisel)
    if is_pair { _ = set_out.add(chisel) }
  }

  expect_every_cut_shown(set_out.roll(), 60)
}

test "a stone that has settled with its weight ahead of its pivot isn't read as tipping onward" {
  tips = [
    (521, 115), (645, 192), (538, 192), (263, -41), (741, 282), (240, -50), (498, 138), (498, 138),
  ]
  trip = Layout(:barrow, chisels_at(tips)).roll()
  expect not trip.has_arrived and reading(trip, trip.duration()).status != :tips_onward
}

test "the stone does what its reading says, until it next lands or is cut" (
  hill: Hill,
  tips: List<(u8, u8)>,
) {
  trip = scattered(hill, [], tips).roll()
  events = trip.thuds.map(thud => thud.time) + trip.cuts.map(cut => cut.frame.time)
  for i in 1..trip.frames.size {
    (frame, next) = (trip.frames[i - 1], trip.frames[i])
    if frame.spin < 0.01 or events.has(next.time) { continue }
    if reading(trip, frame.time).status == :tips_onward {
      is_delivered = trip.has_arrived and next == trip.last()
      expect next.spin > 0.0
      expect reading(trip, next.time).status == if is_delivered { :at_mill } else { :tips_onward }
    } else {
      center = next.pose.place(trip.stone_at(next.time).center)
      expect center.x <= next.pivot.x and reading(trip, next.time).status != :tips_onward
    }
  }
}

test "at any moment when the reading is onward, the stone's next move is onward" (
  hill: Hill,
  tips: List<(u8, u8)>,
) {
  trip = scattered(hill, [], tips).roll()
  for i, frame in trip.frames {
    if trip.frames.get(i + 1)?.time == frame.time { continue }
    next = trip.frames[i..].first_where(later => later.pose != frame.pose)
    goes_on = next.map(later => later.pose.angle >= frame.pose.angle) else trip.has_arrived
    if reading(trip, frame.time).status == :tips_onward { expect goes_on }
  }
}
