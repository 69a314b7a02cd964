import test_tabs { BrowserTab, TestColor, css, wait }
import ./helpers {
  ask_the_miller, choose_hill, open_game, open_hill, roll_to_the_end, saved_pieces, settle, spares,
}
import ./picture { Picture, click_at, click_pixel, has_chisel_at, has_stone_at, hillside, pixel }
import ./rules/grip { ends }
import ./rules/hills { Hill }
import ./rules/layout { Layout, Piece }
import ./rules/samples { busiest_pieces, chisels_at, the_three }
import ./rules/stone { Stone }
import ./rules/vector { Vector }

with test_tabs

test "on a phone, a swipe pans the hill and sets nothing, and a tap then lands where it's aimed" {
  tab = open_game()
  tab.resize(390, 800)
  settle()
  expect not tab.overflows_horizontally(css("html"))
  (from, to) = (pixel(tab, 500.0, 50.0), pixel(tab, 400.0, 50.0))
  tab.finger_down(hillside(), from.x, from.y)
  tab.finger_move(hillside(), to.x, to.y)
  tab.finger_up()
  expect has_stone_at(tab, 86.0, -44.0) and spares(tab) == ["5 left"]
  tab.finger_down(hillside(), to.x, to.y)
  tab.finger_up()
  expect has_chisel_at(tab, 400.0, 50.0)
}

test "zooming in and out again brings back the whole hill" {
  tab = open_game()
  tab.click("Zoom in")
  wait(2s)
  expect not has_stone_at(tab, 186.0, -44.0)
  tab.click("Zoom out")
  wait(2s)
  expect has_stone_at(tab, 186.0, -44.0)
}

test "a new hill is shown whole, however the last was zoomed" {
  tab = open_game()
  tab.click("Zoom in")
  choose_hill(tab, "The Ditch")
  wait(2s)
  expect has_stone_at(tab, 186.0, -44.0)
}

// The wheel turns over the middle of the canvas, and far enough to reach a limit.
fn spin_wheel(tab: BrowserTab, down: F64) {
  for _ in 0..10 { tab.scroll_by(hillside(), 0.0, down) }
}

test "the wheel zooms in to four pixels a unit, and out again to the whole hill" {
  set_time_limit(120s)
  tab = open_game()
  spin_wheel(tab, -200.0)

  // The middle of the canvas is still at (815, 195). Its height isn't a whole number of pixels, and
  // the wheel's position is, so y may be one out.
  click_pixel(tab, pixel(tab, 815.0, 195.0) + Vector(-200.0, 80.0))
  expect saved_pieces(tab) is [:chisel(765, 214..=216)] and not has_stone_at(tab, 186.0, -44.0)
  spin_wheel(tab, 200.0)
  expect has_stone_at(tab, 186.0, -44.0) and has_chisel_at(tab, 765.0, 215.0)
}

test "the wheel does nothing while the stone rolls" {
  set_time_limit(120s)
  tab = open_game()
  tab.click("Tip the block")
  spin_wheel(tab, -200.0)
  tab.click("Adjust")
  expect tab.is_disabled("Zoom out") and has_stone_at(tab, 186.0, -44.0)
}

// One finger stays at `anchor`, and the other starts `from` pixels to its right and moves to `to`.
fn pinch(tab: BrowserTab, anchor: Vector, from: F64, to: F64) {
  tab.finger_down(hillside(), anchor.x, anchor.y)
  tab.finger_down(hillside(), anchor.x + from, anchor.y, finger: 2)
  tab.finger_move(hillside(), anchor.x + to, anchor.y, finger: 2)
  tab.finger_up(finger: 2)
  tab.finger_up()
}

test "a pinch zooms by as much as the fingers spread, and sets nothing" {
  tab = open_game()
  anchor = pixel(tab, 256.0, 195.0)
  pinch(tab, anchor, 300.0, 450.0)

  // The block was 70 to the left of the still finger and 239 above, and looks half as far again.
  expect has_stone_at(tab, 151.0, -163.5) and not has_stone_at(tab, 186.0, -44.0)
  pinch(tab, anchor, 450.0, 300.0)
  expect has_stone_at(tab, 186.0, -44.0) and spares(tab) == ["5 left"]
}

test "a pinch that starts on a chisel zooms, and leaves the chisel where it is" {
  tab = open_game()
  click_at(tab, 600.0, 195.0)
  pinch(tab, pixel(tab, 600.0, 195.0), 100.0, 200.0)

  // Its handle was 32 from its tip, and looks twice as far.
  expect has_chisel_at(tab, 632.0, 195.0) and saved_pieces(tab) == [:chisel(600, 195)]
}

fn replay_first_cut(set_out: Layout, width: Int, height: Int) -> Picture {
  tab = open_hill(set_out.hill, set_out.pieces)
  for key in ["t", "t", "s"] { tab.press(key) }

  tab.click("Show cut 1")
  tab.resize(width, height)
  cut = set_out.roll().cuts[0]
  still = Picture.in_replay(tab, cut.frame)

  // The green dot at the stone's center shows that the page's camera is the picture's.
  expect still.color(cut.frame.pose.place(cut.rest.center))
    == TestColor { r: 0x22, g: 0x70, b: 0x3a, a: 255 }
  still
}

test "in a short window, the replay's card doesn't hide a cut at the brink" {
  set_time_limit(120s)
  set_out = Layout(:rise, List.filled(12, Piece.chisel(240, -9)))
  still = replay_first_cut(set_out, 1280, 560)
  expect still.shows(set_out.roll().cuts[0].place())
}

test "in any window, the replay shows the whole stone from the brink to the mill" {
  set_time_limit(120s)
  (width, height) =
    each((1366, 650), (961, 450), (961, 700), (1000, 1300), (2560, 600), (390, 700), (740, 340))
  set_out = Layout(:rise, busiest_pieces())
  still = replay_first_cut(set_out, width, height)
  trip = set_out.roll()
  expect trip.has_arrived

  // Every chip was once inside the uncut block.
  for frame in trip.frames {
    later = still.close_up(frame)
    expect Stone.block().corners.all(corner => later.shows(frame.pose.place(corner)))
  }
}

test "on a phone, no new chisel is left behind the zoom buttons" {
  set_time_limit(120s)
  (width, height) = each((390, 664), (375, 667))
  tab = open_hill(:ditch, screen: :phone(width, height))
  for chisel in chisels_at([(680, 210), (920, 351), (900, 354)]) {
    tab.tap("Add a chisel")
    expect saved_pieces(tab).last() == chisel
    expect Picture.surveyed(tab).shows_line(ends(Layout(:ditch), chisel))
  }
}

test "a piece that's added or selected is in clear view, and the view moves only if it must" {
  set_time_limit(120s)
  (width, height) = each((320, 568), (568, 320), (961, 450), (1280, 720))
  tab = open_hill(:rise, [:chisel(1280, 450)], screen: :phone(width, height))
  tab.click("Zoom in")
  if each(true, false) { tab.click("Show all") }
  var before = Picture.surveyed(tab)
  for (key, index) in [("c", 1), ("r", 2), ("p", 0)] {
    tab.press(key)
    line = ends(Layout(:rise), saved_pieces(tab)[index])
    after = Picture.surveyed(tab)
    expect after.shows_line(line)
    if (Picture { ..after, camera: before.camera }).shows_line(line, spare: 12.0) {
      for end in [line.0, line.1] {
        expect after.camera.to_pixel(end).distance_to(before.camera.to_pixel(end)) < 4.0
      }
    }

    before = after
  }
}

// The mason's tree and the mill's wall are where the widest view has them.
fn shows_whole_hill(tab: BrowserTab, hill: Hill) -> Bool {
  wait(2s)
  home = Picture.at_home(tab)
  widest = Picture { ..home, camera: home.camera.aimed(Vector {}, 0.0) }
  marks = [
    (Vector(52.0, -68.0), TestColor { r: 0x7d, g: 0x56, b: 0x38, a: 255 }),
    (
      hill.ground().point_at(1510.0) - Vector(0.0, 74.0),
      TestColor { r: 0xf5, g: 0xea, b: 0xd3, a: 255 },
    ),
  ]

  marks.all(((point, paint)) => widest.color(point) == paint)
}

test "Show all lasts through a roll, and comes back after a replay" {
  set_time_limit(120s)
  (width, height, hill) = each((390, 664, Hill.bank), (667, 331, Hill.ditch))
  tab = open_hill(hill, screen: :phone(width, height))
  expect not shows_whole_hill(tab, hill)
  for button in ["Show all", "Tip the block", "Skip to the end", "Adjust"] {
    tab.tap(button)
    expect shows_whole_hill(tab, hill)
  }

  roll_to_the_end(tab)
  tab.tap("Slow replay")
  expect not shows_whole_hill(tab, hill)
  tab.tap("Adjust")
  expect shows_whole_hill(tab, hill)
}

// Pixels from all over the picture, once the camera has come to rest.
fn glimpse(tab: BrowserTab) -> List<TestColor> {
  wait(4s)
  size = Picture.at_home(tab).camera.size
  List.filled_by(200, i => {
    tab.color_at(hillside(), size.x * F64(i % 20) / 20.0, size.y * F64(i / 20) / 10.0)
  })
}

test "whatever view was chosen comes back after a roll and a replay, with a plan or without" {
  set_time_limit(120s)
  (width, height) = each((320, 568), (390, 664))
  (has_plan, buttons) = each(
    (false, "Zoom out"),
    (false, "Zoom in, Zoom out, Zoom out"),
    (false, "Show all, Add a chisel, Add a chisel, Undo"),
    (true, "Show all"),
    (true, "Zoom in, Zoom in"),
  )

  tab = open_hill(:ditch, screen: :phone(width, height))
  tab.set_reduced_motion(true)
  if has_plan { ask_the_miller(tab) }
  for button in buttons.split_text(", ") {
    tab.click(button)
    settle()
  }

  before = glimpse(tab)
  for key in ["t", "t", "s"] {
    tab.press(key)
    settle()
  }

  expect glimpse(tab) != before
  tab.press("escape")
  expect glimpse(tab) == before and tab.is_visible("Do it") == has_plan
}

test "asking the miller again brings his step back into view" {
  set_time_limit(120s)
  tab = open_hill(:terraces, screen: :phone(390, 664))
  ask_the_miller(tab)
  tab.click("Show all")
  ask_the_miller(tab)
  seen = Picture.surveyed(tab)
  expect seen.camera.scale > 0.6 and seen.shows_line(ends(Layout(:terraces), :chisel(437, 116)))
}

test "on the narrowest phone, the dashed outline of each step is in clear view" {
  set_time_limit(120s)
  steps = chisels_at([(361, 38), (478, 110), (668, 173)])
  taken = each(0..3)
  tab = open_hill(:bank, screen: :phone(320, 568))
  ask_the_miller(tab)
  for _ in 0..taken {
    tab.tap("Do it")
    settle()
  }

  expect Picture.surveyed(tab).shows_line(ends(Layout(:bank), steps[taken]), spare: 8.0)
}

// The block is 88 across, and waits with its middle at (186, -44).
fn shows_block(seen: Picture) -> Bool {
  Stone.block().corners.all(corner => {
    seen.shows_line((Vector(186.0, -44.0), Vector(186.0, -44.0) + corner))
  })
}

test "on a short phone, a hill opens with the whole block and its first chisels in the picture" {
  set_time_limit(120s)
  (width, height) = each((375, 553), (360, 560))
  chisels = the_three()[..2]
  seen = Picture.surveyed(open_hill(:ditch, chisels, screen: :phone(width, height)))
  expect shows_block(seen) and chisels.all(chisel => seen.shows_line(ends(Layout(:ditch), chisel)))
}

test "on the narrowest phone, the first hill opens with the whole block in the picture" {
  set_time_limit(120s)
  expect shows_block(Picture.surveyed(open_hill(:bank, screen: :phone(320, 568))))
}

// The hills' toolbars differ in height, and so do their canvases.
test "on the smallest phones, each hill opens on the whole block, whatever was shown before" {
  set_time_limit(120s)
  (width, height) = each((320, 568), (360, 553), (568, 320))
  tab = open_hill(:rise, screen: :phone(width, height))
  for hill in Hill.all {
    tab.press("t")
    settle()
    choose_hill(tab, hill.title)
    expect shows_block(Picture.surveyed(tab))
    tab.click("Zoom in")
  }
}
