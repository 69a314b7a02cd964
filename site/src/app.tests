import test_tabs { BrowserTab, css, wait }
import ./helpers { choose_hill, headline, open_game, open_hill, settle, stone_card }
import ./picture { area_of, click_at, color, has_stone_at, point_at }
import ./rules/hills { Hill }
import ./rules/samples { the_three }
import ./rules/vector { Area, Vector }

with test_tabs

test "the block waits at the brink, between the sky and the earth" {
  tab = open_game()
  (sky, earth) = (color(tab, 400.0, -180.0), color(tab, 400.0, 300.0))
  expect sky.b > sky.r and earth.r > earth.b
  expect has_stone_at(tab, 186.0, -44.0)
}

test "an uncut block gets stuck, and Adjust brings it back to the top" {
  tab = open_game()
  tab.click("Tip the block")
  wait(2s)
  expect headline(tab) == "There it goes…" and not has_stone_at(tab, 186.0, -44.0)
  wait(5s)

  // It's drawn 741 units from the mill, and 88 of those make a meter.
  expect has_stone_at(tab, 659.0, 229.0) and headline(tab) == "Stuck, 8.4 m short"
  tab.click("Adjust")
  expect has_stone_at(tab, 186.0, -44.0)
}

test "choosing another hill stops the roll" {
  tab = open_game()
  tab.click("Tip the block")
  wait(1s)
  choose_hill(tab, "The Ditch")
  wait(8s)
  expect tab.is_visible("Tip the block") and has_stone_at(tab, 186.0, -44.0)
}

test "the card and the sketch show the cut that a chisel will make" {
  tab = open_game()
  expect tab.texts(css(".stone-card p")) == ["1000 kg", "4 sides, as planned"]
  expect tab.is_visible("As things stand, it stops 8.4 m short.")

  // The block turns about the brink at (200, 0), and its front side is 30.3 beyond that. This tip
  // is 73 from the brink, so it meets that side 66.4 up, which is a quarter of a side from the top.
  // A quarter off each of two sides is a 32nd of the block.
  click_at(tab, 255.0, -48.0)
  expect tab.texts(css(".stone-card p")) == ["969 kg", "5 sides, as planned"]
  expect tab.attribute(css(".rest"), "points")
    == "-44.0,-44.0 22.0,-44.0 44.0,-22.0 44.0,44.0 -44.0,44.0"
  chip = color(tab, 255.0, -64.0)
  expect (chip.r, chip.g, chip.b) == (0x1f, 0x6f, 0xb2)
}

test "hovering shows the chip that a click would take, and changes nothing" {
  tab = open_game()
  point_at(tab, 255.0, -48.0)
  chip = color(tab, 255.0, -64.0)
  expect (chip.r, chip.g, chip.b) == (0x1f, 0x6f, 0xb2)
  expect stone_card(tab) == ["1000 kg", "4 sides, as planned"]
}

test "pressing things at random never breaks the page" {
  set_time_limit(120s)
  tab = open_game()
  tab.run_random_steps(60)
}

test "the outlook is good news just when the stone rolls out of sight" {
  tab = open_hill(:bank, the_three()[..2])
  expect tab.count(css(".outlook")) == 1 and tab.count(css(".outlook.good")) == 0

  // This stone will stick in the last stretch, which the color mustn't give away.
  click_at(tab, 410.0, 25.0)
  expect tab.texts(css(".outlook.good")) == ["It rolls as far as you can see. Tip it and find out!"]
}

// The boxes are a hair smaller than they're drawn, so two that only touch don't overlap.
fn areas(tab: BrowserTab, selector: Str) -> List<Area> {
  if tab.texts(css(selector)).is_empty() { return [] }
  tab.bounding_boxes(css(selector)).map(box => {
    Area.around(area_of(box).low, area_of(box).high, margin: -0.1)
  })
}

fn expect_apart_within(frame: Area, parts: [Area]) {
  for index, part in parts {
    expect frame.holds(part) and not parts[..index].any(other => other.overlaps(part))
  }
}

// No part of the page covers another or is cut off, and nor is any button. The replay's row of cuts
// scrolls, so it's left out.
fn expect_all_in_reach(tab: BrowserTab, width: Int, height: Int) {
  screen = Area.around(Vector {}, Vector(F64(width), F64(height)))
  expect_apart_within(
    screen,
    areas(tab, ".game > header, .stone-card, .picture, .report, .toolbar"),
  )
  expect_apart_within(screen, areas(tab, "button:not(.cuts *, .toasts *), input, .toasts > *"))
  for (holder, held) in [
    ("[role=tablist]", "[role=tab]"),
    (".stone-card", ".stone-card :is(p, li)"),
    (".picture", ".picture button"),
    (".report", ".choices button"),
  ] {
    expect_apart_within(area_of(tab.bounding_box(css(holder))), areas(tab, held))
  }
}

// Goes through every screen, before the hill has a best score and after.
fn expect_playable(width: Int, height: Int, hill: Hill) {
  tab = open_hill(hill, screen: :phone(width, height))
  for _ in 0..2 {
    for key in ["t", "t", "s", "t", "m"] {
      expect_all_in_reach(tab, width, height)
      tab.press(key)
    }

    settle()
    expect headline(tab).starts_with("Step 1")
    while tab.is_visible("Do it") {
      expect_all_in_reach(tab, width, height)
      tab.press("d")
    }

    for key in ["t", "t", "s", "escape"] {
      expect_all_in_reach(tab, width, height)
      tab.press(key)
    }

    tab.tap("Clear the hill")
  }
}

test "on the smallest phones, every button of every hill is in sight and clear of the rest" {
  set_time_limit(120s)
  (width, height) = each((320, 568), (360, 553), (568, 320))
  expect_playable(width, height, each(Hill.all))
}

// Each of these is the tightest size that some rule of style.css doesn't reach.
test "on larger phones, every button is in sight and clear of the rest" {
  set_time_limit(120s)
  (width, height) = each((320, 621), (381, 553), (421, 553), (568, 501), (721, 320))
  expect_playable(width, height, :rise)
}

test "on a phone, a notice covers no button" {
  set_time_limit(120s)
  (width, height) = each((320, 568), (360, 553), (390, 664), (568, 320), (844, 390))
  tab = open_hill(:terraces, List.filled(4, :chisel(1300, 300)), screen: :phone(width, height))
  for _ in 0..3 { click_at(tab, 330.0, 0.0) }

  for key in ["t", "t", "m"] { tab.press(key) }

  settle()
  expect tab.is_visible("Every chisel is in use. Drag one to move it.") and tab.is_visible("Do it")
  expect_all_in_reach(tab, width, height)
}

test "on the smallest phones, swipes bring the last of a card's words into sight" {
  set_time_limit(120s)
  (width, height) = each((320, 568), (360, 553), (568, 320))
  (keys, last) =
    each(("escape", ".outlook"), ("t t", ".report p:last-of-type"), ("t t w", ".gauge"))
  tab = open_hill(:bank, the_three(), screen: :phone(width, height))
  for key in keys.split(' ') { tab.press(key) }

  for _ in 0..2 {
    tab.finger_down(css(".report"), 150.0, 40.0)
    tab.finger_move(css(".report"), 150.0, -80.0)
    tab.finger_up()
  }

  expect_all_in_reach(tab, width, height)
  expect_apart_within(
    area_of(tab.bounding_box(css(".report"))),
    areas(tab, "{last}, .choices button"),
  )
}
