// The page fits a phone, so that every button can be reached and every card can be read.
import test_tabs { BrowserTab, css }
import ../advice { expect_promise_kept }
import ../helpers {
  Screen, ask_the_miller, headline, open_hill, roll_to_the_end, saved_pieces, settle,
}
import ../picture { area_of, click_at }
import ../rules/hills { Hill }
import ../rules/samples { chisels_at, the_three }
import ../rules/vector { Area, Vector }

with test_tabs

// The boxes are a hair smaller than they're drawn, so two that only touch don't overlap.
fn areas(tab: BrowserTab, selector: Str) -> List<Area> {
  if tab.texts(css(selector)).is_empty() { return [] }
  tab.bounding_boxes(css(selector)).map(box => {
    Area.around(area_of(box).low, area_of(box).high, margin: -0.1)
  })
}

fn expect_apart_within(frame: Area, parts: [Area]) {
  for index, part in parts {
    expect frame.holds(part) and not parts[..index].any(other => other.overlaps(part))
  }
}

// No part of the page covers another or is cut off, and nor is any button. The replay's row of cuts
// scrolls, so it's left out.
fn expect_all_in_reach(tab: BrowserTab, width: Int, height: Int) {
  screen = Area.around(Vector {}, Vector(F64(width), F64(height)))
  expect_apart_within(
    screen,
    areas(tab, ".game > header, .stone-card, .picture, .report, .toolbar"),
  )
  expect_apart_within(screen, areas(tab, "button:not(.cuts *, .toasts *), input, .toasts > *"))
  for (holder, held) in [
    ("[role=tablist]", "[role=tab]"),
    (".stone-card", ".stone-card :is(p, li)"),
    (".picture", ".picture button"),
    (".report", ".choices button"),
  ] {
    expect_apart_within(area_of(tab.bounding_box(css(holder))), areas(tab, held))
  }
}

// A button that's missing covers nothing, so this also asks that these are there.
fn expect_buttons_in_reach(tab: BrowserTab, width: Int, height: Int, buttons: [Str]) {
  expect buttons.all(button => tab.is_visible(button))
  expect_all_in_reach(tab, width, height)
}

// Goes through every screen, before the hill has a best score and after.
fn expect_playable(width: Int, height: Int, hill: Hill) {
  tab = open_hill(hill, screen: :phone(width, height))
  for _ in 0..2 {
    for key in ["t", "t", "s", "t", "m"] {
      expect_all_in_reach(tab, width, height)
      tab.press(key)
    }

    settle()
    expect headline(tab).starts_with("Step 1")
    while tab.is_visible("Do it") {
      expect_all_in_reach(tab, width, height)
      tab.press("d")
    }

    for key in ["t", "t", "s", "escape"] {
      expect_all_in_reach(tab, width, height)
      tab.press(key)
    }

    tab.tap("Clear the hill")
  }
}

test "on the smallest phones, every button of every hill is in sight and clear of the rest" {
  set_time_limit(120s)
  (width, height) = each((320, 568), (360, 553), (568, 320))
  expect_playable(width, height, each(Hill.all))
}

// Each of these is the tightest size that some rule of style.css doesn't reach.
test "on larger phones, every button is in sight and clear of the rest" {
  set_time_limit(120s)
  (width, height) = each((320, 621), (381, 553), (421, 553), (568, 501), (721, 320))
  expect_playable(width, height, :rise)
}

test "on a phone, a notice covers no button" {
  set_time_limit(120s)
  (width, height) = each((320, 568), (360, 553), (390, 664), (568, 320), (844, 390))
  tab = open_hill(:terraces, List.filled(4, :chisel(1300, 300)), screen: :phone(width, height))
  for _ in 0..3 { click_at(tab, 330.0, 0.0) }

  for key in ["t", "t", "m"] { tab.press(key) }

  settle()
  expect tab.is_visible("Every chisel is in use. Drag one to move it.") and tab.is_visible("Do it")
  expect_all_in_reach(tab, width, height)
}

test "on the smallest phones, swipes bring the last of a card's words into sight" {
  set_time_limit(120s)
  (width, height) = each((320, 568), (360, 553), (568, 320))
  (keys, last) =
    each(("escape", ".outlook"), ("t t", ".report p:last-of-type"), ("t t w", ".gauge"))
  tab = open_hill(:bank, the_three(), screen: :phone(width, height))
  for key in keys.split(' ') { tab.press(key) }

  for _ in 0..2 {
    tab.finger_down(css(".report"), 150.0, 40.0)
    tab.finger_move(css(".report"), 150.0, -80.0)
    tab.finger_up()
  }

  expect_all_in_reach(tab, width, height)
  expect_apart_within(
    area_of(tab.bounding_box(css(".report"))),
    areas(tab, "{last}, .choices button"),
  )
}

test "on a phone, or in a window as small, the card's buttons need no scrolling" {
  set_time_limit(120s)
  (width, height) = each((320, 568), (390, 700), (740, 340))
  tab = open_hill(:bank, screen: each(Screen.phone(width, height), :window(width, height)))
  roll_to_the_end(tab)
  expect_buttons_in_reach(tab, width, height, ["Show where"])
  expect not tab.overflows_horizontally(css("html"))
  tab.click("Ask the miller")
  settle()
  expect_buttons_in_reach(tab, width, height, ["Do it", "No thanks"])
}

test "on the narrowest phone, each of the miller's steps can be tapped" {
  set_time_limit(120s)
  tab = open_hill(:bank, screen: :phone(320, 568))
  ask_the_miller(tab)
  for step in 1..=3 {
    expect headline(tab) == "Step {step} of 3"
    expect_buttons_in_reach(tab, 320, 568, ["Do it", "No thanks"])
    tab.tap("Do it")
    settle()
  }

  expect saved_pieces(tab) == chisels_at([(361, 38), (478, 110), (668, 173)])
  roll_to_the_end(tab)
  expect headline(tab) == "871 kg delivered"
}

test "on a small phone, a best score leaves room for the miller's buttons" {
  set_time_limit(120s)
  (width, height) = each((320, 568), (360, 560), (375, 553), (568, 320))
  tab = open_hill(:ditch, screen: :phone(width, height))
  _ = expect_promise_kept(tab)
  for button in ["Adjust", "Clear the hill"] { tab.click(button) }

  ask_the_miller(tab)
  expect headline(tab) == "Step 1 of 5" and tab.is_visible("The miller promises 847 kg in the end.")
  expect_buttons_in_reach(tab, width, height, ["Do it", "No thanks"])
  tab.tap("No thanks")
  expect headline(tab) == "The Ditch" and saved_pieces(tab).is_empty()
}
