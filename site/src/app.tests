import test_tabs
import ./helpers { color, is_covered, open_show }

with test_tabs

test "the show opens with the rod between the cloths, three frogs on the bank and one on a pad" {
  tab = open_show()
  expect is_covered(tab, 600.0, 130.0) and not is_covered(tab, 600.0, 400.0)
  expect [100.0, 290.0, 480.0].all(x => is_covered(tab, x, 565.0))
  expect not is_covered(tab, 195.0, 565.0)

  (pip, lily) = (color(tab, 290.0, 565.0), color(tab, 900.0, 485.0))
  expect pip.g > pip.r and lily.r > lily.g
}
