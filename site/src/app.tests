import test_tabs { css, wait }
import ./helpers { choose_hill, headline, open_game, open_hill, stone_card }
import ./picture { click_at, color, has_stone_at, point_at }
import ./rules/samples { the_three }

with test_tabs

test "the block waits at the brink, between the sky and the earth" {
  tab = open_game()
  (sky, earth) = (color(tab, 400.0, -180.0), color(tab, 400.0, 300.0))
  expect sky.b > sky.r and earth.r > earth.b
  expect has_stone_at(tab, 186.0, -44.0)
}

test "an uncut block gets stuck, and Adjust brings it back to the top" {
  tab = open_game()
  tab.click("Tip the block")
  wait(2s)
  expect headline(tab) == "There it goes…" and not has_stone_at(tab, 186.0, -44.0)
  wait(5s)

  // It's drawn 741 units from the mill, and 88 of those make a meter.
  expect has_stone_at(tab, 659.0, 229.0) and headline(tab) == "Stuck, 8.4 m short"
  tab.click("Adjust")
  expect has_stone_at(tab, 186.0, -44.0)
}

test "choosing another hill stops the roll" {
  tab = open_game()
  tab.click("Tip the block")
  wait(1s)
  choose_hill(tab, "The Ditch")
  wait(8s)
  expect tab.is_visible("Tip the block") and has_stone_at(tab, 186.0, -44.0)
}

test "the card and the sketch show the cut that a chisel will make" {
  tab = open_game()
  expect tab.texts(css(".stone-card p")) == ["1000 kg", "4 sides, as planned"]
  expect tab.is_visible("As things stand, it stops 8.4 m short.")

  // The block turns about the brink at (200, 0), and its front side is 30.3 beyond that. This tip
  // is 73 from the brink, so it meets that side 66.4 up, which is a quarter of a side from the top.
  // A quarter off each of two sides is a 32nd of the block.
  click_at(tab, 255.0, -48.0)
  expect tab.texts(css(".stone-card p")) == ["969 kg", "5 sides, as planned"]
  expect tab.attribute(css(".rest"), "points")
    == "-44.0,-44.0 22.0,-44.0 44.0,-22.0 44.0,44.0 -44.0,44.0"
  chip = color(tab, 255.0, -64.0)
  expect (chip.r, chip.g, chip.b) == (0x1f, 0x6f, 0xb2)
}

test "hovering shows the chip that a click would take, and changes nothing" {
  tab = open_game()
  point_at(tab, 255.0, -48.0)
  chip = color(tab, 255.0, -64.0)
  expect (chip.r, chip.g, chip.b) == (0x1f, 0x6f, 0xb2)
  expect stone_card(tab) == ["1000 kg", "4 sides, as planned"]
}

test "pressing things at random never breaks the page" {
  set_time_limit(120s)
  tab = open_game()
  tab.run_random_steps(60)
}

test "the outlook is good news just when the stone rolls out of sight" {
  tab = open_hill(:bank, the_three()[..2])
  expect tab.count(css(".outlook")) == 1 and tab.count(css(".outlook.good")) == 0

  // This stone will stick in the last stretch, which the color mustn't give away.
  click_at(tab, 410.0, 25.0)
  expect tab.texts(css(".outlook.good")) == ["It rolls as far as you can see. Tip it and find out!"]
}
