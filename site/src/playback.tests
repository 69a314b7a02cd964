// The roll, its result and the slow replay.
import test_tabs { becomes_true, css, wait }
import ./helpers {
  choose_hill, headline, open_game, open_hill, roll_to_the_end, set_four_chisels, spares,
  stone_card,
}
import ./picture { click_at, color, has_stone_at }
import ./rules/piece { Piece }
import ./rules/samples { busiest_pieces, twelve_chisels }

with test_tabs

test "an uncut block gets stuck, and Adjust brings it back to the top" {
  tab = open_game()
  tab.click("Tip the block")
  wait(2s)
  expect headline(tab) == "There it goes…" and not has_stone_at(tab, 186.0, -44.0)
  wait(5s)

  // It's drawn 741 units from the mill, and 88 of those make a meter.
  expect has_stone_at(tab, 659.0, 229.0) and headline(tab) == "Stuck, 8.4 m short"
  tab.click("Adjust")
  expect has_stone_at(tab, 186.0, -44.0)
}

test "choosing another hill stops the roll" {
  tab = open_game()
  tab.click("Tip the block")
  wait(1s)
  choose_hill(tab, "The Ditch")
  wait(8s)
  expect tab.is_visible("Tip the block") and has_stone_at(tab, 186.0, -44.0)
}

test "a stone that arrives scores what it weighs, and leads on to the next hill" {
  set_time_limit(120s)
  tab = open_game()
  set_four_chisels(tab)
  tab.click("Tip the block")
  expect stone_card(tab) == ["1000 kg", "4 sides"]
  expect becomes_true(20s, () => headline(tab) == "859 kg delivered")
  expect stone_card(tab) == ["859 kg", "8 sides"]
  expect tab.attribute(css(".report .stars"), "aria-label") == "1 of 3 stars"
  expect tab.is_visible("A millstone with 8 sides. Keep 21 kg more for a second star.")
  tab.click("Next hill")
  expect headline(tab) == "The Ditch" and tab.is_disabled("Undo")
}

test "a click sets nothing while the stone rolls, and afterward only goes back to adjusting" {
  tab = open_game()
  tab.click("Tip the block")
  click_at(tab, 400.0, 0.0)
  tab.click("Skip to the end")
  expect not tab.is_visible("Next hill")
  click_at(tab, 400.0, 0.0)
  expect spares(tab) == ["5 left"]
}

test "the replay shows each cut in turn, and can be paused on any of them" {
  set_time_limit(120s)
  tab = open_game()
  set_four_chisels(tab)
  roll_to_the_end(tab)
  tab.click("Slow replay")
  expect tab.texts(css(".cuts button")) == ["−31 kg", "−13 kg", "−72 kg", "−25 kg"]
  for cut in 1..=4 {
    expect becomes_true(
      10s,
      () => tab.is_visible("Cut {cut} of 4 turns {cut + 3} sides into {cut + 4}."),
    )
  }

  tab.click("Show cut 1")
  wait(2s)
  expect stone_card(tab) == ["969 kg", "5 sides"]
  tab.type("Moment in the replay", "990")
  tab.click("Play")
  wait(1s)
  expect headline(tab) == "859 kg delivered"
}

test "twelve chisels in one place each have their own moment in the replay" {
  set_time_limit(120s)
  tab = open_hill(:rise, List.filled(12, Piece.chisel(255, -48)))
  roll_to_the_end(tab)
  tab.click("Slow replay")
  for cut in 1..=12 {
    expect becomes_true(5s, () => tab.has_text(css(".report"), "Cut {cut} of 12 "))
  }

  for cut in 1..=12 {
    tab.click("Show cut {cut}")
    expect tab.is_visible("Cut {cut} of 12 turns {cut + 3} sides into {cut + 4}.")
    expect stone_card(tab) == ["969 kg", "{cut + 4} sides"]
  }
}

test "the replay announces the first chisel, and calls a cut of no weight a nick" {
  tab = open_hill(:bank, List.filled(3, Piece.chisel(255, -48)))
  roll_to_the_end(tab)
  expect headline(tab) == "Stuck, 7.8 m short" and stone_card(tab)[1] == "7 sides"
  tab.click("Slow replay")
  expect tab.is_visible("Here comes the first chisel.")
  expect tab.texts(css(".cuts button")) == ["−31 kg", "a nick", "a nick"]
}

test "the replay of an empty hill lists no cut" {
  tab = open_game()
  roll_to_the_end(tab)
  tab.click("Slow replay")
  expect tab.is_visible("No chisel touches it.") and tab.count(css(".cuts button")) == 0
}

test "the gauge compares the stone's spin with what it needs" {
  tab = open_game()
  roll_to_the_end(tab)
  tab.click("Slow replay")

  // At the kick, the center has to rise by 2.08, with an inertia of 3414: √(3000 × 2.08 / 3414).
  tab.type("Moment in the replay", "0")
  expect tab.is_visible("Tips onward") and tab.is_visible("Spin 2.0, needs 1.4")
  tab.type("Moment in the replay", "900")
  expect tab.is_visible("Rocks back")
  tab.type("Moment in the replay", "1000")
  expect tab.texts(css(".gauge")) == ["At rest"]
}

test "the gauge of a stone that's delivered ends at the mill" {
  tab = open_hill(:terraces, [
    :chisel(582, 160), :chisel(589, 146), :chisel(640, 180), :chisel(738, 179), :ramp(705, 973),
    :ramp(1087, 1331),
  ])
  roll_to_the_end(tab)
  expect headline(tab) == "937 kg delivered"
  tab.click("Slow replay")
  tab.type("Moment in the replay", "1000")
  expect tab.texts(css(".gauge")) == ["At the mill"]
  tab.type("Moment in the replay", "999")
  expect not tab.is_visible("At the mill") and tab.has_text(css(".gauge"), "needs")
}

test "a stone that jams in a ditch isn't said to have rocked back" {
  tab = open_hill(:rise, twelve_chisels())
  roll_to_the_end(tab)
  expect tab.texts(css(".report p")) == ["With 16 sides, it came down hard and stopped dead."]
  tab.press("w")
  expect not tab.is_visible("Show where") and headline(tab).starts_with("Stuck")
}

test "the last hill ends in a cloud of flour, with no hill to follow" {
  tab = open_hill(:rise, busiest_pieces())
  clear_air = color(tab, 1440.0, 410.0)
  roll_to_the_end(tab)
  expect color(tab, 1440.0, 410.0).b > clear_air.b
  expect headline(tab) == "855 kg delivered" and not tab.is_visible("Next hill")
  expect tab.is_visible("A millstone with 16 sides. The miller has never seen a finer one.")
}

test "the card says why an uncut block stuck, and Show where pauses the replay there" {
  tab = open_game()
  roll_to_the_end(tab)
  expect headline(tab) == "Stuck, 8.4 m short"
  expect tab.texts(css(".report p")) == [
    "With 4 sides, it was too slow to get over its next corner, and rocked back.",
    "It stuck on a red corner, with spin 1.3 where it needed 1.4.",
  ]
  if each(true, false) { tab.click("Show where") } else { tab.press("w") }
  wait(1s)
  expect headline(tab) == "Slow replay" and tab.is_visible("Play")
  expect tab.is_visible("Rocks back") and tab.is_visible("Spin 1.3, needs 1.4")
}
