import test_tabs
import ./helpers { four_chisels_and, has_chisel_at, open_hill, roll_to_the_end }
import ./rules/layout { Layout }

with test_tabs

test "after a roll, only the chisel that missed is sharp, and Adjust sharpens the rest" {
  set_time_limit(120s)
  set_out = Layout(:bank, four_chisels_and(700, 100))
  tips = set_out.course().chisels
  tab = open_hill(:bank, set_out.pieces)
  expect tips.all(tip => has_chisel_at(tab, tip.x, tip.y))
  roll_to_the_end(tab)
  expect tips.map(tip => has_chisel_at(tab, tip.x, tip.y)) == [false, false, false, false, true]
  tab.click("Adjust")
  expect tips.all(tip => has_chisel_at(tab, tip.x, tip.y))
}
