import test_tabs { css, wait }
import ./helpers {
  choose_hill, has_chisel_at, has_stone_at, hillside, open_game, pixel, settle, spares,
}

with test_tabs

test "on a phone, a swipe pans the hill and sets nothing, and a tap then lands where it's aimed" {
  tab = open_game()
  tab.resize(390, 800)
  settle()
  expect not tab.overflows_horizontally(css("html"))
  (from, to) = (pixel(tab, 500.0, 50.0), pixel(tab, 400.0, 50.0))
  tab.finger_down(hillside(), from.x, from.y)
  tab.finger_move(hillside(), to.x, to.y)
  tab.finger_up()
  expect has_stone_at(tab, 86.0, -44.0) and spares(tab) == ["5 left"]
  tab.finger_down(hillside(), to.x, to.y)
  tab.finger_up()
  expect has_chisel_at(tab, 400.0, 50.0)
}

test "zooming in and out again brings back the whole hill" {
  tab = open_game()
  tab.click("Zoom in")
  wait(2s)
  expect not has_stone_at(tab, 186.0, -44.0)
  tab.click("Zoom out")
  wait(2s)
  expect has_stone_at(tab, 186.0, -44.0)
}

test "a new hill is shown whole, however the last was zoomed" {
  tab = open_game()
  tab.click("Zoom in")
  choose_hill(tab, "The Ditch")
  wait(2s)
  expect has_stone_at(tab, 186.0, -44.0)
}
