import test_tabs { wait }
import ./helpers { choose_hill, color, has_stone_at, headline, open_game }

with test_tabs

test "the block waits at the brink, between the sky and the earth" {
  tab = open_game()
  (sky, earth) = (color(tab, 400.0, -180.0), color(tab, 400.0, 300.0))
  expect sky.b > sky.r and earth.r > earth.b
  expect has_stone_at(tab, 186.0, -44.0)
}

test "an uncut block gets stuck, and Adjust brings it back to the top" {
  tab = open_game()
  tab.click("Tip the block")
  wait(2s)
  expect headline(tab) == "" and not has_stone_at(tab, 186.0, -44.0)
  wait(5s)

  // It's drawn 741 units from the mill, and 88 of those make a meter.
  expect has_stone_at(tab, 659.0, 229.0) and headline(tab) == "Stuck, 8.4 m short"
  tab.click("Adjust")
  expect has_stone_at(tab, 186.0, -44.0)
}

test "choosing another hill stops the roll" {
  tab = open_game()
  tab.click("Tip the block")
  wait(1s)
  choose_hill(tab, "The Ditch")
  wait(8s)
  expect tab.is_visible("Tip the block") and has_stone_at(tab, 186.0, -44.0)
}
