// Asking the miller, following his plan, and the marks that show his next step.
import test_tabs { BrowserTab, css }
import ./helpers {
  ask_the_miller, choose_hill, headline, open_game, open_hill, roll_to_the_end, saved_pieces,
  saved_progress, settle, store_progress,
}
import ./picture { click_at, has_chalk_near, has_chisel_at, pixel, point_at }
import ./rules/hills { Hill }
import ./rules/samples { near_miss, the_three, twelve_chisels }
import ./rules/vector { Vector }

with test_tabs

test "the miller can be asked only once a roll has stuck" {
  set_time_limit(120s)
  tab = open_game()
  for key in ["m", "t", "m"] {
    expect not tab.is_visible("Ask the miller")
    tab.press(key)
  }

  tab.click("Skip to the end")
  expect tab.is_visible("Ask the miller")
  tab.click("Adjust")
  settle()
  expect headline(tab) == "Easy Bank" and not tab.is_visible("Ask the miller")
}

test "asking changes nothing, and Do it is saved and undone like any other change" {
  set_time_limit(120s)
  tab = open_hill(:bank, the_three() + [:chisel(450, 25)])
  roll_to_the_end(tab)
  expect headline(tab) == "Stuck, 0.9 m short"
  expect tab.is_visible("It stuck on a yellow corner, with spin 1.8 where it needed 2.4.")
  before = saved_progress(tab)
  tab.click("Ask the miller")
  settle()
  expect headline(tab) == "Step 1 of 1"
    and tab.texts(css(".report p"))
      == ["Move the circled chisel 9 units down.", "The miller promises 878 kg in the end."]
  expect saved_progress(tab) == before and tab.count(css(".best")) == 0 and tab.is_disabled("Undo")

  tab.click("Do it")
  expect headline(tab) == "That should do it." and not tab.is_visible("Do it")
  expect saved_pieces(tab) == the_three() + [:chisel(450, 34)] and tab.count(css(".best")) == 0
  roll_to_the_end(tab)
  for key in ["m", "w"] { tab.press(key) }

  expect headline(tab) == "878 kg delivered" and tab.has_text(css(".best"), "878 kg")
  expect not tab.is_visible("Ask the miller") and not tab.is_visible("Show where")
  tab.click("Adjust")
  tab.click("Undo")
  expect saved_pieces(tab) == the_three() + [:chisel(450, 25)] and headline(tab) == "Easy Bank"
}

test "a near miss is mended by one unit, by keys alone" {
  set_time_limit(120s)
  tab = open_hill(:bank, near_miss())
  for key in ["t", "t"] { tab.press(key) }

  expect tab.is_visible("It stuck on a purple corner, with very nearly the spin it needed.")
  tab.press("m")
  settle()
  expect tab.is_visible("The miller promises 969 kg in the end.")
  for key in ["d", "t", "t"] { tab.press(key) }

  expect saved_pieces(tab)[3] == :chisel(301, -70) and headline(tab) == "969 kg delivered"
}

// Returns how many steps there were.
pub fn expect_promise_kept(tab: BrowserTab) -> Int {
  ask_the_miller(tab)
  steps = headline(tab).strip_prefix("Step 1 of ")?.to_int() else panic("there's no plan")
  promise = tab.texts(css(".report p"))[1]
  for step in 1..=steps {
    expect headline(tab) == "Step {step} of {steps}" and tab.is_visible(promise)
    tab.click("Do it")
  }

  expect headline(tab) == "That should do it."
  roll_to_the_end(tab)
  weight = headline(tab).strip_suffix(" delivered") else panic("it stuck")
  expect promise == "The miller promises {weight} in the end."
  steps
}

test "from an empty hill, his steps deliver what he promised, for one star" {
  set_time_limit(120s)
  hill = each(Hill.all)
  tab = open_hill(hill)
  expect expect_promise_kept(tab) <= [5, 6, 8, 6, 10, 13][Int(hill)]
  expect tab.attribute(css(".report .stars"), "aria-label") == "1 of 3 stars"
}

test "he delivers a stone that stopped dead, too" {
  set_time_limit(120s)
  expect expect_promise_kept(open_hill(:rise, twelve_chisels())) <= 13
}

fn open_at_step_two() -> BrowserTab {
  tab = open_hill(:terraces)
  ask_the_miller(tab)
  tab.click("Do it")
  expect headline(tab) == "Step 2 of 4"
  tab
}

// The Terraces has this many pieces, and no plan is left for the key to act on.
fn expect_plan_ended(tab: BrowserTab, pieces: Int) {
  settle()
  before = saved_pieces(tab)
  tab.press("d")
  expect headline(tab) == "The Terraces" and not tab.is_visible("Do it")
  expect saved_pieces(tab) == before and before.size == pieces
}

test "a plan lasts through rolls and replays, and asking again goes on with it" {
  set_time_limit(120s)
  tab = open_at_step_two()
  card = tab.texts(css(".report"))
  roll_to_the_end(tab)
  expect headline(tab).starts_with("Stuck")

  // Its keys do nothing until the player is adjusting again.
  for key in ["d", "x", "w", "d", "x"] { tab.press(key) }

  tab.click("Adjust")
  expect tab.texts(css(".report")) == card
  ask_the_miller(tab)
  expect tab.texts(css(".report")) == card and saved_pieces(tab).size == 1

  // Nor does it end if a piece is only selected, or the same hill is chosen.
  click_at(tab, 450.0, 116.0)
  choose_hill(tab, "The Terraces")
  expect tab.texts(css(".report")) == card
  for key in ["p", "right"] { tab.press(key) }

  expect_plan_ended(tab, 1)
  expect saved_pieces(tab) == [:chisel(438, 116)]
}

test "a plan ends with No thanks or any other change, and the steps that were taken stay" {
  set_time_limit(120s)
  (keys, pieces) =
    each(("x", 1), ("c", 2), ("p delete", 0), ("ctrl+z", 0), ("ctrl+z ctrl+shift+z", 1))
  tab = open_at_step_two()
  for key in keys.split(' ') { tab.press(key) }

  expect_plan_ended(tab, pieces)
}

test "an aimed chisel ends the miller's plan" {
  set_time_limit(120s)
  tab = open_hill(:terraces)
  ask_the_miller(tab)
  expect headline(tab) == "Step 1 of 4"
  tab.click("Add a chisel")
  expect saved_pieces(tab) == [:chisel(560, 145)]
  expect headline(tab) == "The Terraces" and not tab.is_visible("Do it")
}

test "a plan ends with a change of hill, or a reload" {
  set_time_limit(120s)
  tab = open_at_step_two()
  if each(true, false) {
    tab.reload()
  } else {
    choose_hill(tab, "The Ditch")
    expect headline(tab) == "The Ditch"
    choose_hill(tab, "The Terraces")
  }

  expect_plan_ended(tab, 1)
}

test "a step isn't applied to another tab's layout, even if this tab slept through the change" {
  set_time_limit(120s)
  (is_heard, is_rolling) = (each(true, false), each(true, false))
  tab = open_at_step_two()
  if is_rolling { roll_to_the_end(tab) }
  var theirs = saved_progress(tab)
  theirs.drafts["terraces"] = the_three()
  store_progress(tab, theirs, is_heard: is_heard)
  for key in ["m", "d"] { tab.press(key) }

  expect_plan_ended(tab, 3)
  expect saved_pieces(tab) == the_three()
}

test "two tabs that have the same plan take each step just once between them" {
  set_time_limit(120s)
  (first, second) = (open_game(), open_game())
  for tab in [first, second] { ask_the_miller(tab) }

  for tab in [first, second] { tab.press("d") }

  expect saved_pieces(first).size == 1
  expect headline(first) == "Step 2 of 3" and headline(second) == "Easy Bank"
}

test "a change while he's thinking ends the plan before it's shown" {
  set_time_limit(120s)
  (key, pieces) = each(("c", 1), ("x", 0))
  tab = open_hill(:terraces)

  // Straight after a reload, he's still waiting for his workers.
  if each(true, false) { tab.reload() }
  for pressed in ["t", "t", "m"] { tab.press(pressed) }

  expect headline(tab) == "The miller is thinking…"
  tab.press(key)
  expect_plan_ended(tab, pieces)
}

test "searches that were called off don't answer a later question" {
  set_time_limit(120s)
  tab = open_game()

  // No time passes, so both workers are still busy when he's asked about the last hill.
  for title in ["The Ditch", "Long Meadow", "The Terraces", "Easy Bank"] {
    tab.click(css("[role=tab]", text: title))
    for key in ["t", "t", "m"] { tab.press(key) }

    expect headline(tab) == "The miller is thinking…"
  }

  settle()
  expect headline(tab) == "Step 1 of 3" and tab.is_visible("The miller promises 871 kg in the end.")
}

test "a step that's taken in the middle of a drag is applied to the layout without the drag" {
  set_time_limit(120s)
  tab = open_at_step_two()
  point_at(tab, 450.0, 116.0)
  tab.pointer_down()
  point_at(tab, 500.0, 100.0)
  tab.press("d")
  tab.pointer_up()
  expect saved_pieces(tab) == [:chisel(437, 116), :chisel(570, 178)]
  expect headline(tab) == "Step 3 of 4"
}

// The top edge of a ghost's handle.
fn has_ghost_at(tab: BrowserTab, x: F64, y: F64) -> Bool {
  settle()
  has_chalk_near(tab, pixel(tab, x + 24.0, y - 5.5))
}

test "the hillside shows only the next step, as a ghost, and only while adjusting" {
  set_time_limit(120s)
  tab = open_hill(:terraces)
  ask_the_miller(tab)
  expect has_ghost_at(tab, 437.0, 116.0) and not has_chisel_at(tab, 437.0, 116.0)
  expect not has_ghost_at(tab, 570.0, 178.0)
  tab.click("Do it")
  expect has_chisel_at(tab, 437.0, 116.0) and not has_ghost_at(tab, 437.0, 116.0)
  expect has_ghost_at(tab, 570.0, 178.0)
  roll_to_the_end(tab)
  expect not has_ghost_at(tab, 570.0, 178.0)
  tab.click("Adjust")
  tab.click("No thanks")
  expect not has_ghost_at(tab, 570.0, 178.0)
}

test "the piece that's to be moved is circled, and no other is" {
  set_time_limit(120s)
  tab = open_hill(:bank, the_three() + [:chisel(450, 25)])
  ask_the_miller(tab)
  settle()
  rings = [(469.0, 25.0), (339.0, -50.0)].map(((x, y)) => pixel(tab, x, y - 8.0))
  expect rings.map(top => has_chalk_near(tab, top - Vector(0.0, 4.0))) == [true, false]
}
