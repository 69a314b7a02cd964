// Adding pieces by the buttons, and Undo.
import test_tabs { BrowserTab, css }
import ./helpers { headline, open_game, open_hill, roll_to_the_end, saved_pieces, stone_card }
import ./picture { has_chisel_at, point_at }
import ./rules/layout { Layout }
import ./rules/piece { Piece }
import ./rules/samples { chisels_at, last_hills_chisels, twelve_chisels }

with test_tabs

fn figures(tab: BrowserTab) -> Text {
  outlook = tab.texts(css(".outlook"))[0]
  "{stone_card(tab)[0]}, {outlook.strip_prefix("As things stand, it stops ") else outlook}"
}

const first_three = [(620, 140), (480, 53), (980, 319)]

test "the button aims a chisel, which is selected and saved" {
  tab = open_game()
  tab.click("Add a chisel")
  expect saved_pieces(tab) == [:chisel(620, 140)] and has_chisel_at(tab, 620.0, 140.0)
  expect figures(tab) == "982 kg, 6.7 m short."
  tab.press("right")
  expect saved_pieces(tab) == [:chisel(621, 140)]
}

test "the key goes on from there, and one Undo takes one chisel away" {
  set_time_limit(120s)
  tab = open_game()
  tab.click("Add a chisel")
  for expected in ["989 kg, 4.1 m short.", "977 kg, 2.3 m short."] {
    helpers.settle()
    tab.press("c")
    expect figures(tab) == expected
  }

  expect saved_pieces(tab) == chisels_at(first_three)
  tab.click("Undo")
  expect saved_pieces(tab) == chisels_at(first_three[..2])
  tab.press("c")
  expect saved_pieces(tab) == chisels_at(first_three)
}

test "quick presses give the same chisels as slow ones" {
  tab = open_game()
  for _ in 0..3 { tab.press("c") }

  expect saved_pieces(tab) == chisels_at(first_three)
}

test "a chisel that misses stays where it is" {
  tab = open_hill(:bank, [:chisel(300, -130)])
  tab.click("Add a chisel")
  expect saved_pieces(tab) == chisels_at([(300, -130), (620, 140)])
}

test "the mason aims with a ramp in place" {
  tab = open_hill(:ditch, [:ramp(780, 980)])
  for expected in ["980 kg, 5.9 m short.", "908 kg, 3.3 m short."] {
    tab.click("Add a chisel")
    expect figures(tab) == expected
  }

  expect saved_pieces(tab) == [:ramp(780, 980), :chisel(720, 245), :chisel(880, 335)]
}

test "the player's chisels keep their order, which doesn't sway him" {
  tips = chisels_at(each([(430, 40), (580, 110)], [(580, 110), (430, 40)]))
  tab = open_hill(:terraces, tips)
  tab.click("Add a chisel")
  expect saved_pieces(tab) == tips + [:chisel(560, 145)] and figures(tab) == "928 kg, 8.8 m short."
}

test "he sets a chisel even if it gets the stone no further, until there's none left" {
  set_time_limit(120s)
  tab = open_hill(:terraces)
  for meters in ["8.6", "7.8", "7.8", "7.8"] {
    tab.click("Add a chisel")
    expect figures(tab).ends_with(", {meters} m short.")
  }

  expect stone_card(tab)[0] == "857 kg" and tab.is_disabled("Add a chisel")
  tab.press("c")
  expect saved_pieces(tab) == chisels_at([(560, 145), (620, 166), (740, 169), (660, 147)])
}

test "eight presses deliver a stone down Long Meadow, and N then opens the next hill" {
  set_time_limit(120s)
  tab = open_hill(:meadow)
  for _ in 0..8 { tab.click("Add a chisel") }

  expect saved_pieces(tab) == chisels_at([
    (720, 248), (720, 198), (860, 271), (840, 298), (1120, 359), (940, 326), (1220, 346),
    (1200, 365),
  ])
  roll_to_the_end(tab)
  expect headline(tab) == "799 kg delivered" and stone_card(tab) == ["799 kg", "12 sides"]
  expect tab.attribute(css(".report .stars"), "aria-label") == "1 of 3 stars"
  tab.press("n")
  expect headline(tab) == "The Terraces"
}

test "a press can spoil a winning layout, which can be brought back, and that can be undone" {
  set_time_limit(120s)
  winning = chisels_at([(250, -79), (765, 233), (396, 51), (461, 87)])
  tab = open_hill(:bank, winning)
  roll_to_the_end(tab)
  expect headline(tab) == "791 kg delivered"
  for button in ["Adjust", "Add a chisel"] { tab.click(button) }

  expect saved_pieces(tab) == winning + [:chisel(560, 117)]
  roll_to_the_end(tab)
  expect headline(tab) == "Stuck, 0.2 m short" and tab.has_text(css(".best"), "791 kg")
  for button in ["Adjust", "Bring back your best layout"] { tab.click(button) }

  expect saved_pieces(tab) == winning
  tab.click("Undo")
  expect saved_pieces(tab) == winning + [:chisel(560, 117)]
}

test "he finds a place for the twelfth chisel on a crowded hill" {
  set_time_limit(120s)
  eleven = twelve_chisels()[..11]
  tab = open_hill(:rise, eleven)
  expect figures(tab).ends_with(", 6.0 m short.")
  tab.click("Add a chisel")
  expect saved_pieces(tab) == eleven + [:chisel(500, 82)]
  expect figures(tab) == "868 kg, 6.0 m short." and stone_card(tab)[1] == "16 sides, as planned"
}

test "a press in the middle of a drag aims for the layout without the drag" {
  set_time_limit(120s)
  tab = open_hill(:bank, [:chisel(620, 140)])
  point_at(tab, 630.0, 140.0)
  tab.pointer_down()
  point_at(tab, 630.0, 60.0)
  expect stone_card(tab)[0] == "1000 kg"
  tab.press("c")
  tab.pointer_up()
  expect saved_pieces(tab) == chisels_at(first_three[..2])
}

test "a new ramp goes where the stone was last seen, and not where it ends up" {
  chisels = last_hills_chisels()
  expect Layout(:rise, chisels).roll().frames.any(frame => frame.pose.origin.x > 1270.0)
  tab = open_hill(:rise, chisels)
  tab.click("Add a ramp")
  expect saved_pieces(tab).last() == Piece.ramp(1160, 1360)
}

test "changing hill forgets Undo" {
  set_time_limit(120s)
  tab = open_hill(:bank, [:chisel(620, 140)])
  tab.click("Clear the hill")
  expect tab.is_enabled("Undo")
  for title in ["The Ditch", "Easy Bank"] { helpers.choose_hill(tab, title) }

  expect tab.is_disabled("Undo")
}

test "Redo is offered after Undo, until something else is changed" {
  tab = open_hill(:ditch)
  for button in ["Add a chisel", "Undo"] { tab.click(button) }

  expect tab.is_enabled("Redo")
  tab.click("Add a ramp")
  expect tab.is_disabled("Redo") and saved_pieces(tab) == [:ramp(629, 829)]
}
