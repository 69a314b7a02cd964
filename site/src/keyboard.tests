import test_tabs
import ./helpers {
  choose_hill, headline, open_game, open_hill, saved_pieces, saved_text, settle, spares,
}
import ./picture { click_at, has_chisel_at, has_stone_at, hillside, point_at }

with test_tabs

test "a chisel can be added, moved, rolled past and removed by keys alone" {
  tab = open_game()
  tab.press("c")
  expect has_chisel_at(tab, 620.0, 140.0)
  for key in ["shift+left", "shift+left", "shift+up"] { tab.press(key) }

  expect has_chisel_at(tab, 600.0, 130.0)
  for key in ["t", "t", "s"] { tab.press(key) }

  expect headline(tab) == "Slow replay"
  for key in ["escape", "p", "delete"] { tab.press(key) }

  expect spares(tab) == ["5 left"]
}

test "a key that's pressed in the middle of a drag ends it cleanly" {
  set_time_limit(120s)
  (key, is_kept) = each(("escape", true), ("t", true), ("delete", false), ("ctrl+z", false))
  tab = open_game()
  click_at(tab, 800.0, 150.0)
  tab.pointer_down()
  point_at(tab, 900.0, 200.0)
  tab.press(key)
  point_at(tab, 901.0, 200.0)
  tab.pointer_up()
  expect has_chisel_at(tab, 800.0, 150.0) == is_kept and not has_chisel_at(tab, 900.0, 200.0)
}

test "Right slides a ramp along, and Up lengthens it" {
  tab = open_game()
  choose_hill(tab, "The Ditch")

  // It's laid from 629 to 829.
  for key in ["r", "shift+right", "up"] { tab.press(key) }

  expect (saved_text(tab) else "").contains(`{"ramp":[639,840]}`)
}

test "Down and Up stop at the shortest ramp and the longest, and leave its left end alone" {
  set_time_limit(120s)
  tab = open_hill(:ditch)
  tab.click("Add a ramp")
  expect saved_pieces(tab) == [:ramp(629, 829)]
  for _ in 0..15 { tab.press("shift+down") }

  expect saved_pieces(tab) == [:ramp(629, 689)]
  for _ in 0..25 { tab.press("shift+up") }

  expect saved_pieces(tab) == [:ramp(629, 909)]
}

test "with no piece selected, the arrows look along the hill" {
  tab = open_game()
  tab.resize(660, 800)
  settle()
  tab.press_in("How to play", "tab")
  expect tab.is_focused(hillside())

  // A tenth of the canvas is 100 units here.
  tab.press("right")
  expect has_stone_at(tab, 86.0, -44.0)

  // With a piece selected, they move only that.
  for key in ["c", "shift+left", "shift+left", "left"] { tab.press(key) }

  expect has_stone_at(tab, 86.0, -44.0) and has_chisel_at(tab, 499.0, 140.0)
}

test "the browser's shortcut for Forward doesn't move the selected piece" {
  tab = open_game()
  for key in ["c", "alt+right"] { tab.press(key) }

  expect (saved_text(tab) else "").contains(`{"chisel":[620,140]}`)
}

test "no editing key changes the layout while Alt, Ctrl or Meta is held" {
  set_time_limit(120s)
  tab = open_game()
  tab.press("c")
  before = saved_text(tab)
  for modifier in ["alt", "ctrl", "meta"] {
    for key in ["up", "down", "left", "right", "backspace", "delete", "c"] {
      tab.press("{modifier}+{key}")
      expect saved_text(tab) == before
    }
  }

  tab.press("backspace")
  expect spares(tab) == ["5 left"]
}
