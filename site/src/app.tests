import test_tabs
import ./helpers { open_game }
import ./picture { color, has_stone_at }

with test_tabs

test "the block waits at the brink, between the sky and the earth" {
  tab = open_game()
  (sky, earth) = (color(tab, 400.0, -180.0), color(tab, 400.0, 300.0))
  expect sky.b > sky.r and earth.r > earth.b
  expect has_stone_at(tab, 186.0, -44.0)
}

test "pressing things at random never breaks the page" {
  set_time_limit(120s)
  tab = open_game()
  tab.run_random_steps(60)
}
