import test_tabs { becomes_true, css }
import ./helpers { headline, open_game, settle, stone_card }
import ./picture { color, has_stone_at }

with test_tabs

test "the block waits at the brink, between the sky and the earth" {
  tab = open_game()
  (sky, earth) = (color(tab, 400.0, -180.0), color(tab, 400.0, 300.0))
  expect sky.b > sky.r and earth.r > earth.b
  expect has_stone_at(tab, 186.0, -44.0)
}

test "the example in README.md runs as it's shown" {
  set_time_limit(120s)
  tab = open_game()
  expect stone_card(tab)[0] == "1000 kg"
  expect tab.is_visible("As things stand, it stops 8.4 m short.")
  for (weight, meters) in [("982 kg", "6.7"), ("989 kg", "4.1"), ("977 kg", "2.3")] {
    tab.click("Add a chisel")
    expect stone_card(tab)[0] == weight
    expect tab.is_visible("As things stand, it stops {meters} m short.")
  }

  tab.click("Tip the block")
  expect becomes_true(30s, () => headline(tab) == "Stuck, 2.3 m short")
  tab.click("Show where")
  expect headline(tab) == "Slow replay" and tab.is_visible("Spin 1.2, needs 2.7")
  for button in ["Skip to the end", "Ask the miller"] { tab.click(button) }

  settle()
  expect headline(tab) == "Step 1 of 1"
  expect tab.texts(css(".report p"))
    == ["Add a chisel at the dashed outline.", "The miller promises 936 kg in the end."]
  for button in ["Do it", "Tip the block"] { tab.click(button) }

  expect becomes_true(30s, () => headline(tab) == "936 kg delivered")
  expect tab.attribute(css(".report .stars"), "aria-label") == "3 of 3 stars"
}

test "pressing things at random never breaks the page" {
  set_time_limit(120s)
  tab = open_game()
  tab.run_random_steps(60)
}
