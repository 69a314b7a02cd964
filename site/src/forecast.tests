// What the page shows of the forecast: its cards, its chips, its tags and its numbers.
import test_tabs { BrowserTab, TestColor, css }
import ./helpers { headline, open_game, open_hill, roll_to_the_end, settle, stone_card }
import ./picture { click_at, color, has_chisel_at, hillside, pixel, point_at }
import ./rules/layout { Layout }
import ./rules/samples { four_chisels_and, the_three }
import ./rules/vector { Vector }

with test_tabs

test "the card and the hillside show the cut that a chisel will make" {
  tab = open_game()
  expect tab.texts(css(".stone-card p")) == ["1000 kg", "4 sides, as planned"]
  expect tab.is_visible("As things stand, it stops 8.4 m short.")

  // The block turns about the brink at (200, 0), and its front side is 30.3 beyond that. This tip
  // is 73 from the brink, so it meets that side 66.4 up, which is a quarter of a side from the top.
  // A quarter off each of two sides is a 32nd of the block.
  click_at(tab, 255.0, -48.0)
  expect tab.texts(css(".stone-card p")) == ["969 kg", "5 sides, as planned"]
  expect tab.attribute(css(".rest"), "points")
    == "-44.0,-44.0 22.0,-44.0 44.0,-22.0 44.0,44.0 -44.0,44.0"
  chip = color(tab, 255.0, -64.0)
  expect (chip.r, chip.g, chip.b) == (0x1f, 0x6f, 0xb2)
}

test "hovering shows the chip that a click would take, and changes nothing" {
  tab = open_game()
  point_at(tab, 255.0, -48.0)
  chip = color(tab, 255.0, -64.0)
  expect (chip.r, chip.g, chip.b) == (0x1f, 0x6f, 0xb2)
  expect stone_card(tab) == ["1000 kg", "4 sides, as planned"]
}

test "the outlook is good news just when the stone rolls out of sight" {
  tab = open_hill(:bank, the_three()[..2])
  expect tab.count(css(".outlook")) == 1 and tab.count(css(".outlook.good")) == 0

  // This stone will stick in the last stretch, which the color mustn't give away.
  click_at(tab, 410.0, 25.0)
  expect tab.texts(css(".outlook.good")) == ["It rolls as far as you can see. Tip it and find out!"]
}

// A tag is painted on the canvas, so this tells which it is by how wide its top edge is.
fn tag_on(tab: BrowserTab, x: Int, y: Int) -> Text? {
  settle()
  foot = pixel(tab, F64(x) + 16.0, F64(y) - 10.0)
  ink = TestColor { r: 0x3a, g: 0x2c, b: 0x26, a: 255 }
  if tab.color_at(hillside(), foot.x, foot.y - 25.0) != ink { return none }
  is_wide = tab.color_at(hillside(), foot.x - 42.0, foot.y - 25.0) == ink
  if is_wide { "Too far to tell" } else { "Misses" }
}

test "a chisel that the stone passes by is tagged as a miss" {
  tab = open_hill(:bank, four_chisels_and(700, 100))
  expect tag_on(tab, 700, 100) == "Misses" and stone_card(tab) == ["859 kg", "8 sides, as planned"]
}

test "a chisel at the mill's door is too far to tell, though it will cut" {
  tab = open_hill(:bank, four_chisels_and(1380, 420))
  expect tag_on(tab, 1380, 420) == "Too far to tell" and tag_on(tab, 450, 45) is none
  expect stone_card(tab) == ["859 kg", "8 sides, so far"]
  roll_to_the_end(tab)
  expect headline(tab) == "841 kg delivered" and stone_card(tab) == ["841 kg", "9 sides"]
}

test "it's still too far to tell when the stone will stick short of it" {
  var set_out = four_chisels_and(1380, 420)
  set_out[3] = :chisel(450, 25)
  tab = open_hill(:bank, set_out)
  expect tag_on(tab, 1380, 420) == "Too far to tell"
  expect stone_card(tab) == ["884 kg", "8 sides, so far"]
  roll_to_the_end(tab)
  expect headline(tab) == "Stuck, 0.9 m short" and has_chisel_at(tab, 1380.0, 420.0)
}

test "a chisel is too far to tell from x = 1190 on" {
  (x, label, sides) =
    each((1189, "Misses", "8 sides, as planned"), (1190, "Too far to tell", "8 sides, so far"))
  tab = open_hill(:bank, four_chisels_and(x, 260))
  expect tag_on(tab, x, 260) == label and stone_card(tab) == ["859 kg", sides]
  roll_to_the_end(tab)
  expect headline(tab) == "859 kg delivered"
}

test "no chisel is too far to tell if the stone is seen to stop" {
  tab = open_hill(:bank, [:chisel(1380, 420)])
  expect tab.is_visible("As things stand, it stops 8.4 m short.")
  expect tag_on(tab, 1380, 420) == "Misses"
  expect stone_card(tab) == ["1000 kg", "4 sides, as planned"]
}

test "a far chisel that's seen to cut has no tag, and its cut is on the card" {
  tab = open_hill(:bank, four_chisels_and(1298, 440))
  expect tag_on(tab, 1298, 440) is none and stone_card(tab)[1] == "9 sides, as planned"
}

test "the forecast reads the same, whatever a chisel in the last stretch will do" {
  set_time_limit(120s)
  var forecasts = Set<(Text, Text?)>(), scores = Set<Int?>()
  for (x, y) in [(1380, 420), (1340, 300), (1340, 440), (1298, 394), (1200, 260)] {
    tab = open_hill(:bank, four_chisels_and(x, y))
    forecasts.add((tab.screen(), tag_on(tab, x, y)))
    scores.add(Layout(:bank, four_chisels_and(x, y)).roll().score())
    tab.close()
  }

  expect scores.size >= 3 and forecasts.size == 1
}

const badge_paper = TestColor { r: 0xff, g: 0xf9, b: 0xec, a: 255 }

// A number is painted on the canvas, so this returns a few of its pixels. It's none if there's no
// badge in the usual place, which is just past the end of the handle.
fn number_on(tab: BrowserTab, x: F64, y: F64) -> List<TestColor>? {
  settle()
  center = pixel(tab, x + 38.0, y) + Vector(13.0, 0.0)
  rim = [-6.5, 6.5].map(across => tab.color_at(hillside(), center.x + across, center.y))
  if rim.any(color => color != badge_paper) { return none }
  List.filled_by(9, i => tab.color_at(hillside(), center.x - 2.0, center.y + F64(i - 4)))
}

test "while adjusting, a chisel that's seen to cut is numbered by its cut" {
  set_time_limit(120s)
  pieces = four_chisels_and(1380, 420)
  tab = open_hill(:bank, pieces[..4].reversed() + [pieces[4]])
  (second, fourth) = (number_on(tab, 320.0, -50.0), number_on(tab, 450.0, 45.0))
  expect second is not none and fourth is not none and number_on(tab, 1380.0, 420.0) is none
  expect tag_on(tab, 1380, 420) == "Too far to tell" and tab.count(css(".outlook.good")) == 1
  roll_to_the_end(tab)
  expect number_on(tab, 320.0, -50.0) is none
  tab.close()

  // The order in which they were set doesn't matter, but a cut fewer before it does.
  expect number_on(open_hill(:bank, pieces), 450.0, 45.0) == fourth
  alone = number_on(open_hill(:bank, pieces[1..2]), 320.0, -50.0)
  expect alone is not none and alone != second
}
