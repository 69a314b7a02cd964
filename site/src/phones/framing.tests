// Bringing a piece, or the miller's step, into view on a screen that doesn't show the whole hill.
import test_tabs { wait }
import ../helpers { Screen, ask_the_miller, open_hill, saved_pieces, settle }
import ../picture { Picture, has_chalk_near, sharp_handle }
import ../rules/piece { Piece }
import ../rules/samples { chisels_at }
import ../rules/vector { Vector }

with test_tabs

test "on a phone or in a narrow window, a chisel that's aimed far off is brought into view" {
  set_time_limit(120s)
  screen = each(Screen.phone(390, 800), :window(390, 800))
  tab = open_hill(:bank, chisels_at([(620, 140), (480, 53)]), screen: screen)
  tab.click("Add a chisel")
  wait(2s)

  // The view has moved to the middle of the chisel at (980, 319), and shows its red handle.
  home = Picture.at_home(tab)
  moved = Picture {
    ..home,
    camera: home.camera.looking_at(Vector(999.0, 319.0), home.camera.scale),
  }

  handle = Vector(1012.0, 319.0)
  expect not home.camera.has_well_in_view(handle) and moved.color(handle) == sharp_handle
}

test "on a phone, no new chisel is left behind the zoom buttons" {
  set_time_limit(120s)
  (width, height) = each((390, 664), (375, 667))
  tab = open_hill(:ditch, screen: :phone(width, height))
  for chisel in chisels_at([(680, 210), (920, 351), (900, 354)]) {
    tab.tap("Add a chisel")
    expect saved_pieces(tab).last() == chisel
    expect Picture.surveyed(tab).shows_line(chisel.ends(:ditch))
  }
}

test "on any touch screen, a new or selected piece is in clear view, which moves only if it must" {
  set_time_limit(120s)
  (width, height) = each((320, 568), (568, 320), (961, 450), (1280, 720))
  tab = open_hill(:rise, [:chisel(1280, 450)], screen: :phone(width, height))
  tab.click("Zoom in")
  if each(true, false) { tab.click("Show all") }
  var before = Picture.surveyed(tab)
  for (key, index) in [("c", 1), ("r", 2), ("p", 0)] {
    tab.press(key)
    line = saved_pieces(tab)[index].ends(:rise)
    after = Picture.surveyed(tab)
    expect after.shows_line(line)
    if (Picture { ..after, camera: before.camera }).shows_line(line, spare: 12.0) {
      for end in [line.0, line.1] {
        expect after.camera.to_pixel(end).distance_to(before.camera.to_pixel(end)) < 4.0
      }
    }

    before = after
  }
}

test "on a phone or in a narrow window, a step that's far down the hill is brought into view" {
  set_time_limit(120s)
  tips = chisels_at([(263, -87), (356, -27), (478, 99), (514, 114), (673, 191)])
  tab = open_hill(:ditch, tips, screen: each(Screen.phone(390, 700), :window(390, 700)))
  ask_the_miller(tab)
  wait(2s)
  expect tab.is_visible("Step 1 of 1") and tab.is_visible("Add a ramp at the dashed outline.")

  // The ramp goes from (660, 292.5) to (940, 390), so its middle is now the canvas's.
  home = Picture.at_home(tab).camera
  expect not home.has_well_in_view(Vector(800.0, 341.0)) and has_chalk_near(tab, home.size / 2.0)
}

test "on the narrowest phone, the dashed outline of each step is in clear view" {
  set_time_limit(120s)
  steps = chisels_at([(361, 38), (478, 110), (668, 173)])
  taken = each(0..3)
  tab = open_hill(:bank, screen: :phone(320, 568))
  ask_the_miller(tab)
  for _ in 0..taken {
    tab.tap("Do it")
    settle()
  }

  expect Picture.surveyed(tab).shows_line(steps[taken].ends(:bank), spare: 8.0)
}

test "asking the miller again brings his step back into view" {
  set_time_limit(120s)
  tab = open_hill(:terraces, screen: :phone(390, 664))
  ask_the_miller(tab)
  tab.click("Show all")
  ask_the_miller(tab)
  seen = Picture.surveyed(tab)
  expect seen.camera.scale > 0.6 and seen.shows_line(Piece.chisel(437, 116).ends(:terraces))
}
