import test_tabs { BrowserTab, css }
import ../helpers { open_game, spares }

with test_tabs

fn open_help() -> BrowserTab {
  tab = open_game()
  tab.click("How to play")
  tab
}

test "the help says that each chisel cuts once" {
  expect open_help().has_text(css(".help"), "Each chisel cuts once")
}

test "the help says that the button aims" {
  expect open_help().is_visible("The chisel button aims for you.")
}

test "the help says that changing hill forgets Undo" {
  expect open_help().is_visible("Changing hill forgets Undo.")
}

test "the help explains the miller, and lists the keys for a stone that sticks" {
  tab = open_help()
  expect tab.is_visible("If it sticks, ask the miller.")
  for command in ["Show where", "Ask the miller", "Do it", "No thanks"] {
    expect tab.is_visible(command)
  }
}

test "keys don't reach the game while the help is open" {
  tab = open_help()
  expect tab.is_visible("Let the hill do the work")
  tab.press("c")
  tab.click("Back to the hill")
  expect spares(tab) == ["5 left"]
}
