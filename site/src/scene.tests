import test_tabs { BrowserTab, TestColor, css }
import ./helpers {
  ask_the_miller, headline, open_hill, roll_to_the_end, saved_pieces, settle, stone_card,
}
import ./picture { Picture, color, has_chalk_near, has_chisel_at, hillside, pixel, sharp_handle }
import ./rules/layout { Layout, Piece }
import ./rules/run { Run }
import ./rules/samples { four_chisels_and, last_hills_chisels, the_three }
import ./rules/vector { Vector }

with test_tabs

test "after a roll, only the chisel that missed is sharp, and Adjust sharpens the rest" {
  set_time_limit(120s)
  set_out = Layout(:bank, four_chisels_and(700, 100))
  tips = set_out.course().chisels
  tab = open_hill(:bank, set_out.pieces)
  expect tips.all(tip => has_chisel_at(tab, tip.x, tip.y))
  expect tag_on(tab, 700, 100) == "Misses" and stone_card(tab) == ["859 kg", "8 sides, as planned"]
  roll_to_the_end(tab)
  expect tips.map(tip => has_chisel_at(tab, tip.x, tip.y)) == [false, false, false, false, true]
  tab.click("Adjust")
  expect tips.all(tip => has_chisel_at(tab, tip.x, tip.y))
}

const dull_handle = TestColor { r: 0x8a, g: 0x82, b: 0x79, a: 255 }
const dull_blade = TestColor { r: 0x6b, g: 0x6f, b: 0x72, a: 255 }

fn open_replay(set_out: Layout, width: Int, height: Int) -> BrowserTab {
  tab = open_hill(set_out.hill, set_out.pieces)
  tab.resize(width, height)
  roll_to_the_end(tab)
  tab.click("Slow replay")
  tab
}

// The timeline goes in thousandths, so this also returns the time at which it stopped.
fn drag_timeline(tab: BrowserTab, trip: Run, wanted: F64) -> (Picture, F64) {
  thousandths = (wanted / trip.duration() * 1000.0).round().to_int_clamped()
  tab.type("Moment in the replay", "{thousandths}")
  time = F64(thousandths) / 1000.0 * trip.duration()
  (Picture.in_replay(tab, trip.frame_at(time)), time)
}

// This looks in several places, since a spark or the plumb line may cross the handle.
fn has_level_handle(still: Picture, tip: Vector, color: TestColor) -> Bool {
  [25.0, 30.0, 35.0].any(along => still.color(tip + Vector(along, 0.0)) == color)
}

test "between cuts 2 and 3, two chisels are spent, and back at the start none is" {
  set_time_limit(120s)
  set_out = Layout(:bank, four_chisels_and(700, 100))
  (tips, trip) = (set_out.course().chisels, set_out.roll())

  // This window is wide enough to show all five. The cuts come at 0.26, 1.19, 1.76 and 1.93.
  tab = open_replay(set_out, 1600, 500)
  (between, _) = drag_timeline(tab, trip, 1.5)
  expect tips.map(tip => has_level_handle(between, tip, sharp_handle))
    == [false, false, true, true, true]
  (start, _) = drag_timeline(tab, trip, 0.0)
  expect tips.all(tip => has_level_handle(start, tip, sharp_handle))
}

test "whichever way the timeline is dragged, a chisel looks sharp just until it has cut" {
  set_time_limit(120s)

  // A ramp comes first, and the chisels are in no order, so no piece's number is its cut's.
  set_out = Layout(:ditch, [
    :ramp(780, 960), :chisel(450, 45), :chisel(255, -48), :chisel(380, -80), :chisel(410, 25),
    :chisel(320, -50),
  ])
  (tips, trip) = (set_out.course().chisels, set_out.roll())
  expect trip.cuts.map(cut => cut.chisel) == [1, 4, 3, 0]
  (width, height) = each((1366, 650), (390, 700))
  tab = open_replay(set_out, width, height)
  moments = trip.cuts.flat_map(cut => [cut.frame.time - 0.01, cut.frame.time + 0.01])
  for moment in moments + moments.reversed() {
    (still, time) = drag_timeline(tab, trip, moment)
    for chisel, tip in tips {
      if not still.camera.shows(tip + Vector(30.0, 0.0)) { continue }
      has_cut = trip.cuts.any(cut => cut.chisel == chisel and cut.frame.time <= time)
      expect has_level_handle(still, tip, sharp_handle) == not has_cut
    }
  }
}

// The middle of a blade that has swung down. Its post is 27 from where its tip was.
fn hanging_blade(tip: Vector) -> Vector { tip + Vector(17.7, 12.2) }

test "a chisel is dull but still in place at its cut, and then swings down" {
  set_time_limit(120s)
  set_out = Layout(:bank, four_chisels_and(700, 100))
  (tip, trip) = (Vector(255.0, -48.0), set_out.roll())
  (width, height) = each((1366, 650), (390, 700))
  tab = open_replay(set_out, width, height)
  tab.click("Show cut 1")
  at_cut = Picture.in_replay(tab, trip.frame_at(trip.cuts[0].frame.time))
  expect has_level_handle(at_cut, tip, dull_handle)
  expect at_cut.color(tip + Vector(9.0, -1.0)) == dull_blade
  (later, _) = drag_timeline(tab, trip, 1.7)
  expect later.color(tip + Vector(9.0, -1.0)) != dull_blade
  expect later.color(hanging_blade(tip)) == dull_blade
}

test "the stone passes in front of a spent chisel" {
  set_time_limit(120s)
  set_out = Layout(:bank, four_chisels_and(700, 100))
  trip = set_out.roll()
  tab = open_replay(set_out, 1366, 650)
  (still, _) = drag_timeline(tab, trip, 1.25)
  bare_stone = TestColor { r: 0xdd, g: 0xd6, b: 0xc6, a: 255 }
  expect still.color(hanging_blade(Vector(255.0, -48.0))) == bare_stone
}

// A tag is painted on the canvas, so this tells which it is by how wide its top edge is.
fn tag_on(tab: BrowserTab, x: Int, y: Int) -> Text? {
  settle()
  foot = pixel(tab, F64(x) + 16.0, F64(y) - 10.0)
  ink = TestColor { r: 0x3a, g: 0x2c, b: 0x26, a: 255 }
  if tab.color_at(hillside(), foot.x, foot.y - 25.0) != ink { return none }
  is_wide = tab.color_at(hillside(), foot.x - 42.0, foot.y - 25.0) == ink
  if is_wide { "Too far to tell" } else { "Misses" }
}

test "a chisel at the mill's door is too far to tell, though it will cut" {
  tab = open_hill(:bank, four_chisels_and(1380, 420))
  expect tag_on(tab, 1380, 420) == "Too far to tell" and tag_on(tab, 450, 45) is none
  expect stone_card(tab) == ["859 kg", "8 sides, so far"]
  roll_to_the_end(tab)
  expect headline(tab) == "841 kg delivered" and stone_card(tab) == ["841 kg", "9 sides"]
}

test "it's still too far to tell when the stone will stick short of it" {
  var set_out = four_chisels_and(1380, 420)
  set_out[3] = :chisel(450, 25)
  tab = open_hill(:bank, set_out)
  expect tag_on(tab, 1380, 420) == "Too far to tell"
  expect stone_card(tab) == ["884 kg", "8 sides, so far"]
  roll_to_the_end(tab)
  expect headline(tab) == "Stuck, 0.9 m short" and has_chisel_at(tab, 1380.0, 420.0)
}

test "a chisel is too far to tell from x = 1190 on" {
  (x, label, sides) =
    each((1189, "Misses", "8 sides, as planned"), (1190, "Too far to tell", "8 sides, so far"))
  tab = open_hill(:bank, four_chisels_and(x, 260))
  expect tag_on(tab, x, 260) == label and stone_card(tab) == ["859 kg", sides]
  roll_to_the_end(tab)
  expect headline(tab) == "859 kg delivered"
}

test "no chisel is too far to tell if the stone is seen to stop" {
  tab = open_hill(:bank, [:chisel(1380, 420)])
  expect tab.is_visible("As things stand, it stops 8.4 m short.")
  expect tag_on(tab, 1380, 420) == "Misses"
  expect stone_card(tab) == ["1000 kg", "4 sides, as planned"]
}

test "a far chisel that's seen to cut has no tag, and its cut is in the plan" {
  tab = open_hill(:bank, four_chisels_and(1298, 440))
  expect tag_on(tab, 1298, 440) is none and stone_card(tab)[1] == "9 sides, as planned"
}

test "the plan reads the same, whatever a chisel in the last stretch will do" {
  set_time_limit(120s)
  var plans = Set<(Text, Text?)>(), scores = Set<Int?>()
  for (x, y) in [(1380, 420), (1340, 300), (1340, 440), (1298, 394), (1200, 260)] {
    tab = open_hill(:bank, four_chisels_and(x, y))
    plans.add((tab.screen(), tag_on(tab, x, y)))
    scores.add(Layout(:bank, four_chisels_and(x, y)).roll().score())
    tab.close()
  }

  expect scores.size >= 3 and plans.size == 1
}

test "a new ramp goes where the stone was last seen, and not where it ends up" {
  chisels = last_hills_chisels()
  expect Layout(:rise, chisels).roll().frames.any(frame => frame.pose.origin.x > 1270.0)
  tab = open_hill(:rise, chisels)
  tab.click("Add a ramp")
  expect saved_pieces(tab).last() == Piece.ramp(1160, 1360)
}

// The top edge of a ghost's handle.
fn has_ghost_at(tab: BrowserTab, x: F64, y: F64) -> Bool {
  settle()
  has_chalk_near(tab, pixel(tab, x + 24.0, y - 5.5))
}

test "the hillside shows only the next step, as a ghost, and only while planning" {
  set_time_limit(120s)
  tab = open_hill(:terraces)
  ask_the_miller(tab)
  expect has_ghost_at(tab, 437.0, 116.0) and not has_chisel_at(tab, 437.0, 116.0)
  expect not has_ghost_at(tab, 570.0, 178.0)
  tab.click("Do it")
  expect has_chisel_at(tab, 437.0, 116.0) and not has_ghost_at(tab, 437.0, 116.0)
  expect has_ghost_at(tab, 570.0, 178.0)
  roll_to_the_end(tab)
  expect not has_ghost_at(tab, 570.0, 178.0)
  tab.click("Adjust")
  tab.click("No thanks")
  expect not has_ghost_at(tab, 570.0, 178.0)
}

test "the piece that's to be moved is circled, and no other is" {
  set_time_limit(120s)
  tab = open_hill(:bank, the_three() + [:chisel(450, 25)])
  ask_the_miller(tab)
  settle()
  rings = [(469.0, 25.0), (339.0, -50.0)].map(((x, y)) => pixel(tab, x, y - 8.0))
  expect rings.map(top => has_chalk_near(tab, top - Vector(0.0, 4.0))) == [true, false]
}

const badge_paper = TestColor { r: 0xff, g: 0xf9, b: 0xec, a: 255 }

// A number is painted on the canvas, so this returns a few of its pixels. It's none if there's no
// badge in the usual place, which is just past the end of the handle.
fn number_on(tab: BrowserTab, x: F64, y: F64) -> List<TestColor>? {
  settle()
  center = pixel(tab, x + 38.0, y) + Vector(13.0, 0.0)
  rim = [-6.5, 6.5].map(across => tab.color_at(hillside(), center.x + across, center.y))
  if rim.any(color => color != badge_paper) { return none }
  List.filled_by(9, i => tab.color_at(hillside(), center.x - 2.0, center.y + F64(i - 4)))
}

test "while planning, a chisel that's seen to cut is numbered by its cut" {
  set_time_limit(120s)
  pieces = four_chisels_and(1380, 420)
  tab = open_hill(:bank, pieces[..4].reversed() + [pieces[4]])
  (second, fourth) = (number_on(tab, 320.0, -50.0), number_on(tab, 450.0, 45.0))
  expect second is not none and fourth is not none and number_on(tab, 1380.0, 420.0) is none
  expect tag_on(tab, 1380, 420) == "Too far to tell" and tab.count(css(".outlook.good")) == 1
  roll_to_the_end(tab)
  expect number_on(tab, 320.0, -50.0) is none
  tab.close()

  // The order in which they were set doesn't matter, but a cut fewer before it does.
  expect number_on(open_hill(:bank, pieces), 450.0, 45.0) == fourth
  alone = number_on(open_hill(:bank, pieces[1..2]), 320.0, -50.0)
  expect alone is not none and alone != second
}
