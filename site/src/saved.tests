import test_tabs { css }
import ./helpers {
  choose_hill, headline, open_game, open_hill, roll_to_the_end, saved_progress, set_four_chisels,
  spares, stone_card, storage_key, store_progress,
}
import ./picture { click_at, has_chisel_at, hillside }
import ./rules/progress { Progress }
import ./rules/samples { chisels_at }

with test_tabs

test "each hill keeps its own pieces, even after a reload" {
  tab = open_game()
  click_at(tab, 400.0, 0.0)
  choose_hill(tab, "Long Meadow")
  click_at(tab, 500.0, 0.0)
  click_at(tab, 600.0, 100.0)
  tab.click("Undo")
  tab.reload()
  expect headline(tab) == "Long Meadow" and spares(tab) == ["7 left"]
  choose_hill(tab, "Easy Bank")
  expect has_chisel_at(tab, 400.0, 0.0) and not has_chisel_at(tab, 500.0, 0.0)
}

test "only a finished roll sets a record, which outlasts a worse one and can be brought back" {
  tab = open_game()
  set_four_chisels(tab)
  tab.click("Tip the block")
  tab.click("Adjust")
  expect tab.count(css(".best")) == 0
  roll_to_the_end(tab)
  tab.click("Adjust")
  tab.click("Clear the hill")
  roll_to_the_end(tab)
  tab.reload()
  expect tab.has_text(css(".best"), "859 kg") and tab.count(css("[role=tab] .earned")) == 1
  tab.click("Bring back your best layout")
  expect stone_card(tab) == ["859 kg", "8 sides, as planned"]
}

test "work in a second tab doesn't erase the first one's record" {
  (first, second) = (open_game(), open_game())
  set_four_chisels(first)
  roll_to_the_end(first)
  second.click("Add a chisel")
  expect headline(first) == "859 kg delivered"
  first.click("Adjust")
  expect spares(first) == ["0 left"]
  second.reload()
  expect second.has_text(css(".best"), "859 kg")
}

test "a tab that was left open adds to the other one's layout, and doesn't replace it" {
  set_time_limit(120s)
  (first, second) = (open_game(), open_game())
  set_four_chisels(first)
  first.close()
  second.click("Add a chisel")
  second.reload()
  expect spares(second) == ["0 left"]
}

// A tab that's frozen in the background doesn't hear another one save.
test "whatever is pressed after another tab saves, Undo leads back to that tab's work" {
  set_time_limit(120s)
  is_heard = each(true, false)
  control = each(
    "Add a chisel",
    "Remove the piece",
    "Clear the hill",
    "Undo",
    "Redo",
    hillside(),
    css("[role=tab]", text: "The Ditch"),
  )
  tab = open_game()
  for key in ["c", "c", "ctrl+z", "p"] { tab.press(key) }

  var theirs = Progress {}
  theirs.drafts["bank"] = [:chisel(255, -48), :chisel(320, -50)]
  theirs.drafts["ditch"] = [:chisel(255, -48), :chisel(410, 25)]
  store_progress(tab, theirs, is_heard: is_heard)
  if tab.is_enabled(control) { tab.click(control) }
  while tab.is_enabled("Undo") { tab.click("Undo") }

  expect saved_progress(tab).drafts == theirs.drafts and spares(tab)[0] == "3 left"
}

test "with no room to save, a layout lasts as long as the tab does" {
  tab = open_game()
  tab.set_storage_full(true)
  set_four_chisels(tab)
  tab.hide()
  tab.show()
  choose_hill(tab, "The Ditch")
  choose_hill(tab, "Easy Bank")
  expect spares(tab) == ["1 left"]
  expect tab.is_visible("Your changes couldn't be saved on this device.")
  tab.set_storage_full(false)
  tab.click("Add a chisel")
  tab.reload()
  expect spares(tab) == ["0 left"]
}

test "a save that can't be read gives a fresh start" {
  tab = open_game()
  tab.store(:local, storage_key, `{"drafts": 7}`)
  tab.reload()
  expect headline(tab) == "Easy Bank" and spares(tab) == ["5 left"]
}

test "a save with a chisel too many opens without the last one" {
  tips = [(560, 145), (620, 166), (740, 169), (660, 147), (900, 200)]
  tab = open_hill(:terraces, chisels_at(tips))
  expect spares(tab)[0] == "0 left" and tab.is_disabled("Add a chisel")
  expect tips.map(((x, y)) => has_chisel_at(tab, F64(x), F64(y))) == [true, true, true, true, false]
  expect stone_card(tab) == ["857 kg", "8 sides, as planned"]
  expect tab.is_visible("As things stand, it stops 7.8 m short.")
}

test "the sound stays off after a reload" {
  tab = open_game()
  tab.click("Mute")
  tab.reload()
  expect tab.is_visible("Unmute")
}
