test "the next star is measured from its own weight" {
  expect next_star(:bank, 870) == "Keep 10 kg more for a second star."
  expect next_star(:bank, 900) == "Keep 35 kg more for a third star."
}
