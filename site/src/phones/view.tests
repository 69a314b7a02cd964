// A phone can't work on the whole hill at once. These test the part that it opens on, and that it
// keeps the part that the player chose.
import test_tabs { BrowserTab, TestColor, css, wait }
import ../helpers {
  Screen, ask_the_miller, choose_hill, open_hill, roll_to_the_end, settle, spares,
}
import ../picture { Picture, has_chisel_at, has_stone_at, hillside, pixel }
import ../rules/hills { Hill }
import ../rules/samples { the_three }
import ../rules/stone { Stone }
import ../rules/vector { Vector }

with test_tabs

// The block is 88 across, and waits with its middle at (186, -44).
fn shows_block(seen: Picture) -> Bool {
  Stone.block().corners.all(corner => {
    seen.shows_line((Vector(186.0, -44.0), Vector(186.0, -44.0) + corner))
  })
}

test "on a short phone, a hill opens with the whole block and its first chisels in the picture" {
  set_time_limit(120s)
  (width, height) = each((375, 553), (360, 560))
  chisels = the_three()[..2]
  seen = Picture.surveyed(open_hill(:ditch, chisels, screen: :phone(width, height)))
  expect shows_block(seen) and chisels.all(chisel => seen.shows_line(chisel.ends(:ditch)))
}

test "on the narrowest phone, the first hill opens with the whole block in the picture" {
  set_time_limit(120s)
  expect shows_block(Picture.surveyed(open_hill(:bank, screen: :phone(320, 568))))
}

// The hills' toolbars differ in height, and so do their canvases.
test "on the smallest phones, each hill opens on the whole block, whatever was shown before" {
  set_time_limit(120s)
  (width, height) = each((320, 568), (360, 553), (568, 320))
  tab = open_hill(:rise, screen: :phone(width, height))
  for hill in Hill.all {
    tab.press("t")
    settle()
    choose_hill(tab, hill.title)
    expect shows_block(Picture.surveyed(tab))
    tab.click("Zoom in")
  }
}

test "on a phone or in a narrow window, a swipe only pans, and a tap then lands where it's aimed" {
  tab = open_hill(:bank, screen: each(Screen.phone(390, 800), :window(390, 800)))
  expect not tab.overflows_horizontally(css("html"))
  (from, to) = (pixel(tab, 500.0, 50.0), pixel(tab, 400.0, 50.0))
  tab.finger_down(hillside(), from.x, from.y)
  tab.finger_move(hillside(), to.x, to.y)
  tab.finger_up()
  expect has_stone_at(tab, 86.0, -44.0) and spares(tab) == ["5 left"]
  tab.finger_down(hillside(), to.x, to.y)
  tab.finger_up()
  expect has_chisel_at(tab, 400.0, 50.0)
}

// The mason's tree and the mill's wall are where the widest view has them.
fn shows_whole_hill(tab: BrowserTab, hill: Hill) -> Bool {
  wait(2s)
  home = Picture.at_home(tab)
  widest = Picture { ..home, camera: home.camera.widest(Vector {}) }
  marks = [
    (Vector(52.0, -68.0), TestColor { r: 0x7d, g: 0x56, b: 0x38, a: 255 }),
    (
      hill.ground().point_at(1510.0) - Vector(0.0, 74.0),
      TestColor { r: 0xf5, g: 0xea, b: 0xd3, a: 255 },
    ),
  ]

  marks.all(((point, paint)) => widest.color(point) == paint)
}

test "Show all lasts through a roll, and comes back after a replay" {
  set_time_limit(120s)
  (width, height, hill) = each((390, 664, Hill.bank), (667, 331, Hill.ditch))
  tab = open_hill(hill, screen: :phone(width, height))
  expect not shows_whole_hill(tab, hill)
  for button in ["Show all", "Tip the block", "Skip to the end", "Adjust"] {
    tab.tap(button)
    expect shows_whole_hill(tab, hill)
  }

  roll_to_the_end(tab)
  tab.tap("Slow replay")
  expect not shows_whole_hill(tab, hill)
  tab.tap("Adjust")
  expect shows_whole_hill(tab, hill)
}

test "Show all lasts through a change of height, but turning the phone goes back to the top" {
  set_time_limit(120s)
  tab = open_hill(:bank, screen: :phone(390, 664))
  tab.tap("Show all")
  expect shows_whole_hill(tab, :bank)
  tab.resize(390, 600)
  expect shows_whole_hill(tab, :bank)
  tab.resize(664, 390)
  seen = Picture.surveyed(tab)
  expect shows_block(seen) and seen.camera.to_pixel(Vector(1400.0, 500.0)).x > seen.camera.size.x
}

// Pixels from all over the picture, once the camera has come to rest.
fn glimpse(tab: BrowserTab) -> List<TestColor> {
  wait(4s)
  size = Picture.at_home(tab).camera.size
  List.filled_by(200, i => {
    tab.color_at(hillside(), size.x * F64(i % 20) / 20.0, size.y * F64(i / 20) / 10.0)
  })
}

test "whatever view was chosen comes back after a roll and a replay, with a plan or without" {
  set_time_limit(120s)
  (width, height) = each((320, 568), (390, 664))
  (has_plan, buttons) = each(
    (false, "Zoom out"),
    (false, "Zoom in, Zoom out, Zoom out"),
    (false, "Show all, Add a chisel, Add a chisel, Undo"),
    (true, "Show all"),
    (true, "Zoom in, Zoom in"),
  )

  tab = open_hill(:ditch, screen: :phone(width, height))
  tab.set_reduced_motion(true)
  if has_plan { ask_the_miller(tab) }
  for button in buttons.split_text(", ") {
    tab.click(button)
    settle()
  }

  before = glimpse(tab)
  for key in ["t", "t", "s"] {
    tab.press(key)
    settle()
  }

  expect glimpse(tab) != before
  tab.press("escape")
  expect glimpse(tab) == before and tab.is_visible("Do it") == has_plan
}
