// Zooming, and the replay's close-up. What only a small screen needs is tested in phones/.
import test_tabs { BrowserTab, TestColor, wait }
import ./helpers { choose_hill, open_game, open_hill, saved_pieces, spares }
import ./picture { Picture, click_at, click_pixel, has_chisel_at, has_stone_at, hillside, pixel }
import ./rules/layout { Layout }
import ./rules/piece { Piece }
import ./rules/samples { busiest_pieces }
import ./rules/stone { Stone }
import ./rules/vector { Vector }

with test_tabs

test "zooming in and out again brings back the whole hill" {
  tab = open_game()
  tab.click("Zoom in")
  wait(2s)
  expect not has_stone_at(tab, 186.0, -44.0)
  tab.click("Zoom out")
  wait(2s)
  expect has_stone_at(tab, 186.0, -44.0)
}

test "a new hill is shown whole, however the last was zoomed" {
  tab = open_game()
  tab.click("Zoom in")
  choose_hill(tab, "The Ditch")
  wait(2s)
  expect has_stone_at(tab, 186.0, -44.0)
}

// The wheel turns over the middle of the canvas, and far enough to reach a limit.
fn spin_wheel(tab: BrowserTab, down: F64) {
  for _ in 0..10 { tab.scroll_by(hillside(), 0.0, down) }
}

test "the wheel zooms in to four pixels a unit, and out again to the whole hill" {
  set_time_limit(120s)
  tab = open_game()
  spin_wheel(tab, -200.0)

  // The middle of the canvas is still at (815, 195). Its height isn't a whole number of pixels, and
  // the wheel's position is, so y may be one out.
  click_pixel(tab, pixel(tab, 815.0, 195.0) + Vector(-200.0, 80.0))
  expect saved_pieces(tab) is [:chisel(765, 214..=216)] and not has_stone_at(tab, 186.0, -44.0)
  spin_wheel(tab, 200.0)
  expect has_stone_at(tab, 186.0, -44.0) and has_chisel_at(tab, 765.0, 215.0)
}

test "the wheel does nothing while the stone rolls" {
  set_time_limit(120s)
  tab = open_game()
  tab.click("Tip the block")
  spin_wheel(tab, -200.0)
  tab.click("Adjust")
  expect tab.is_disabled("Zoom out") and has_stone_at(tab, 186.0, -44.0)
}

// One finger stays at `anchor`, and the other starts `from` pixels to its right and moves to `to`.
fn pinch(tab: BrowserTab, anchor: Vector, from: F64, to: F64) {
  tab.finger_down(hillside(), anchor.x, anchor.y)
  tab.finger_down(hillside(), anchor.x + from, anchor.y, finger: 2)
  tab.finger_move(hillside(), anchor.x + to, anchor.y, finger: 2)
  tab.finger_up(finger: 2)
  tab.finger_up()
}

test "a pinch zooms by as much as the fingers spread, and sets nothing" {
  tab = open_game()
  anchor = pixel(tab, 256.0, 195.0)
  pinch(tab, anchor, 300.0, 450.0)

  // The block was 70 to the left of the still finger and 239 above, and looks half as far again.
  expect has_stone_at(tab, 151.0, -163.5) and not has_stone_at(tab, 186.0, -44.0)
  pinch(tab, anchor, 450.0, 300.0)
  expect has_stone_at(tab, 186.0, -44.0) and spares(tab) == ["5 left"]
}

test "a pinch that starts on a chisel zooms, and leaves the chisel where it is" {
  tab = open_game()
  click_at(tab, 600.0, 195.0)
  pinch(tab, pixel(tab, 600.0, 195.0), 100.0, 200.0)

  // Its handle was 32 from its tip, and looks twice as far.
  expect has_chisel_at(tab, 632.0, 195.0) and saved_pieces(tab) == [:chisel(600, 195)]
}

fn replay_first_cut(set_out: Layout, width: Int, height: Int) -> Picture {
  tab = open_hill(set_out.hill, set_out.pieces)
  for key in ["t", "t", "s"] { tab.press(key) }

  tab.click("Show cut 1")
  tab.resize(width, height)
  cut = set_out.roll().cuts[0]
  still = Picture.in_replay(tab, cut.frame)

  // The green dot at the stone's center shows that the page's camera is the picture's.
  expect still.color(cut.frame.pose.place(cut.rest.center))
    == TestColor { r: 0x22, g: 0x70, b: 0x3a, a: 255 }
  still
}

test "in a short window, the replay's card doesn't hide a cut at the brink" {
  set_time_limit(120s)
  set_out = Layout(:rise, List.filled(12, Piece.chisel(240, -9)))
  still = replay_first_cut(set_out, 1280, 560)
  expect still.shows(set_out.roll().cuts[0].place())
}

test "in any window, the replay shows the whole stone from the brink to the mill" {
  set_time_limit(120s)
  (width, height) =
    each((1366, 650), (961, 450), (961, 700), (1000, 1300), (2560, 600), (390, 700), (740, 340))
  set_out = Layout(:rise, busiest_pieces())
  still = replay_first_cut(set_out, width, height)
  trip = set_out.roll()
  expect trip.has_arrived

  // Every chip was once inside the uncut block.
  for frame in trip.frames {
    later = still.close_up(frame)
    expect Stone.block().corners.all(corner => later.shows(frame.pose.place(corner)))
  }
}
