// How a chisel is painted before its cut and after.
import test_tabs { BrowserTab, TestColor }
import ./helpers { open_hill, roll_to_the_end }
import ./picture { Picture, color, has_chisel_at, sharp_handle }
import ./rules/layout { Layout }
import ./rules/run { Run }
import ./rules/samples { four_chisels_and }
import ./rules/vector { Vector }

with test_tabs

test "after a roll, only the chisel that missed is sharp, and Adjust sharpens the rest" {
  set_time_limit(120s)
  set_out = Layout(:bank, four_chisels_and(700, 100))
  tips = set_out.course().chisels
  tab = open_hill(:bank, set_out.pieces)
  expect tips.all(tip => has_chisel_at(tab, tip.x, tip.y))
  roll_to_the_end(tab)
  expect tips.map(tip => has_chisel_at(tab, tip.x, tip.y)) == [false, false, false, false, true]
  tab.click("Adjust")
  expect tips.all(tip => has_chisel_at(tab, tip.x, tip.y))
}

const dull_handle = TestColor { r: 0x8a, g: 0x82, b: 0x79, a: 255 }
const dull_blade = TestColor { r: 0x6b, g: 0x6f, b: 0x72, a: 255 }

fn open_replay(set_out: Layout, width: Int, height: Int) -> BrowserTab {
  tab = open_hill(set_out.hill, set_out.pieces)
  tab.resize(width, height)
  roll_to_the_end(tab)
  tab.click("Slow replay")
  tab
}

// The timeline goes in thousandths, so this also returns the time at which it stopped.
fn drag_timeline(tab: BrowserTab, trip: Run, wanted: F64) -> (Picture, F64) {
  thousandths = (wanted / trip.duration() * 1000.0).round().to_int_clamped()
  tab.type("Moment in the replay", "{thousandths}")
  time = F64(thousandths) / 1000.0 * trip.duration()
  (Picture.in_replay(tab, trip.frame_at(time)), time)
}

// This looks in several places, since a spark or the plumb line may cross the handle.
fn has_level_handle(still: Picture, tip: Vector, color: TestColor) -> Bool {
  [25.0, 30.0, 35.0].any(along => still.color(tip + Vector(along, 0.0)) == color)
}

test "between cuts 2 and 3, two chisels are spent, and back at the start none is" {
  set_time_limit(120s)
  set_out = Layout(:bank, four_chisels_and(700, 100))
  (tips, trip) = (set_out.course().chisels, set_out.roll())

  // This window is wide enough to show all five. The cuts come at 0.26, 1.19, 1.76 and 1.93.
  tab = open_replay(set_out, 1600, 500)
  (between, _) = drag_timeline(tab, trip, 1.5)
  expect tips.map(tip => has_level_handle(between, tip, sharp_handle))
    == [false, false, true, true, true]
  (start, _) = drag_timeline(tab, trip, 0.0)
  expect tips.all(tip => has_level_handle(start, tip, sharp_handle))
}

test "whichever way the timeline is dragged, a chisel looks sharp just until it has cut" {
  set_time_limit(120s)

  // A ramp comes first, and the chisels are in no order, so no piece's number is its cut's.
  set_out = Layout(:ditch, [
    :ramp(780, 960), :chisel(450, 45), :chisel(255, -48), :chisel(380, -80), :chisel(410, 25),
    :chisel(320, -50),
  ])
  (tips, trip) = (set_out.course().chisels, set_out.roll())
  expect trip.cuts.map(cut => cut.chisel) == [1, 4, 3, 0]
  (width, height) = each((1366, 650), (390, 700))
  tab = open_replay(set_out, width, height)
  moments = trip.cuts.flat_map(cut => [cut.frame.time - 0.01, cut.frame.time + 0.01])
  for moment in moments + moments.reversed() {
    (still, time) = drag_timeline(tab, trip, moment)
    for chisel, tip in tips {
      if not still.camera.has_well_in_view(tip + Vector(30.0, 0.0)) { continue }
      has_cut = trip.cuts.any(cut => cut.chisel == chisel and cut.frame.time <= time)
      expect has_level_handle(still, tip, sharp_handle) == not has_cut
    }
  }
}

// The middle of a blade that has swung down. Its post is 27 from where its tip was.
fn hanging_blade(tip: Vector) -> Vector { tip + Vector(17.7, 12.2) }

test "a chisel is dull but still in place at its cut, and then swings down" {
  set_time_limit(120s)
  set_out = Layout(:bank, four_chisels_and(700, 100))
  (tip, trip) = (Vector(255.0, -48.0), set_out.roll())
  (width, height) = each((1366, 650), (390, 700))
  tab = open_replay(set_out, width, height)
  tab.click("Show cut 1")
  at_cut = Picture.in_replay(tab, trip.frame_at(trip.cuts[0].frame.time))
  expect has_level_handle(at_cut, tip, dull_handle)
  expect at_cut.color(tip + Vector(9.0, -1.0)) == dull_blade
  (later, _) = drag_timeline(tab, trip, 1.7)
  expect later.color(tip + Vector(9.0, -1.0)) != dull_blade
  expect later.color(hanging_blade(tip)) == dull_blade
}

test "the stone passes in front of a spent chisel" {
  set_time_limit(120s)
  set_out = Layout(:bank, four_chisels_and(700, 100))
  trip = set_out.roll()
  tab = open_replay(set_out, 1366, 650)
  (still, _) = drag_timeline(tab, trip, 1.25)
  bare_stone = TestColor { r: 0xdd, g: 0xd6, b: 0xc6, a: 255 }
  expect still.color(hanging_blade(Vector(255.0, -48.0))) == bare_stone
}
