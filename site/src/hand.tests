import test_tabs
import ./helpers { choose_hill, open_game, saved_pieces, settle, spares }
import ./picture { click_at, has_chisel_at, has_plank_at, hillside, pixel, point_at }

with test_tabs

test "a click sets a chisel above the slope, but not in the earth or high in the sky" {
  tab = open_game()
  click_at(tab, 600.0, 300.0)
  click_at(tab, 700.0, -100.0)
  expect spares(tab) == ["5 left"]
  click_at(tab, 400.0, 0.0)
  expect spares(tab) == ["4 left"] and has_chisel_at(tab, 400.0, 0.0)

  // A second click there takes hold of that chisel, and doesn't set another.
  click_at(tab, 400.0, 0.0)
  expect spares(tab) == ["4 left"]
  tab.click("Remove the piece")
  expect spares(tab) == ["5 left"] and not has_chisel_at(tab, 400.0, 0.0)
}

test "only the left button sets a chisel" {
  tab = open_game()
  point_at(tab, 498.0, 32.0)
  tab.right_click(hillside())
  expect saved_pieces(tab).is_empty()
  click_at(tab, 498.0, 32.0)
  expect saved_pieces(tab) == [:chisel(498, 32)]
}

test "there's no sixth chisel, and clearing the hill can be undone" {
  tab = open_game()
  for _ in 0..5 { tab.click("Add a chisel") }

  click_at(tab, 900.0, 250.0)
  expect tab.is_disabled("Add a chisel") and not has_chisel_at(tab, 900.0, 250.0)
  expect tab.is_visible("Every chisel is in use. Drag one to move it.")
  tab.click("Clear the hill")
  expect spares(tab) == ["5 left"]
  tab.click("Undo")
  expect spares(tab) == ["0 left"]
}

test "a whole drag is one step to undo" {
  tab = open_game()
  click_at(tab, 400.0, -60.0)
  point_at(tab, 420.0, -60.0)
  tab.pointer_down()
  point_at(tab, 470.0, -30.0)
  point_at(tab, 520.0, 0.0)
  tab.pointer_up()
  expect has_chisel_at(tab, 500.0, 0.0) and not has_chisel_at(tab, 400.0, -60.0)
  tab.click("Undo")
  expect has_chisel_at(tab, 400.0, -60.0)
  tab.click("Redo")
  expect has_chisel_at(tab, 500.0, 0.0)
}

test "a drag that's interrupted puts the chisel back" {
  tab = open_game()
  click_at(tab, 400.0, -60.0)
  (from, to) = (pixel(tab, 400.0, -60.0), pixel(tab, 500.0, 0.0))
  tab.finger_down(hillside(), from.x, from.y)
  tab.finger_move(hillside(), to.x, to.y)
  expect has_chisel_at(tab, 500.0, 0.0)
  tab.cancel_touch()
  expect has_chisel_at(tab, 400.0, -60.0)
}

test "a chisel that's dragged up from the brink stays in the picture" {
  tab = open_game()
  tab.resize(1366, 650)
  settle()
  click_at(tab, 240.0, -60.0)
  tab.pointer_down()
  point_at(tab, 240.0, -250.0)
  tab.pointer_up()
  expect has_chisel_at(tab, 240.0, -140.0)
}

test "a ramp's end can be dragged across the ditch" {
  tab = open_game()
  choose_hill(tab, "The Ditch")

  // The square stops at 729, so the ramp is laid from 629 to 829.
  tab.click("Add a ramp")
  expect spares(tab) == ["5 left", "0 left"] and not has_plank_at(tab, 850.0, 359.0)
  point_at(tab, 629.0, 280.0)
  tab.pointer_down()
  point_at(tab, 760.0, 300.0)
  tab.pointer_up()
  point_at(tab, 829.0, 427.0)
  tab.pointer_down()
  point_at(tab, 940.0, 390.0)
  tab.pointer_up()

  // It's now halfway between (760, 330) and (940, 390).
  expect has_plank_at(tab, 850.0, 360.0)
}
