// The page as a whole, and the charge that the rod picks up and gives away on it.
import test_tabs { BrowserTab, css, wait }
import ./helpers {
  canvas, charge_on, color, doing, drag_through, forces_on, hold_key, is_covered, marked_ticks,
  newest_line, open_show, rub_fully, shown_time, totals,
}

with test_tabs

test "the show opens with the rod between the cloths, three frogs on the bank and one on a pad" {
  tab = open_show()
  expect is_covered(tab, 600.0, 130.0) and not is_covered(tab, 600.0, 400.0)
  expect [100.0, 290.0, 480.0].all(x => is_covered(tab, x, 565.0))
  expect not is_covered(tab, 195.0, 565.0)

  (pip, lily) = (color(tab, 290.0, 565.0), color(tab, 920.0, 485.0))
  expect pip.g > pip.r and lily.r > lily.g
}

test "the README's example reads as it says, however long Pip is watched" {
  set_time_limit(300s)
  tab = open_show()
  tab.click("Show me")
  wait(each(9s, 20s))
  expect marked_ticks(tab).size >= 4
  while not tab.is_disabled("Previous event") { tab.click("Previous event") }
  tab.click("Next event")
  expect tab.is_visible("Paused") and shown_time(tab) == "6.646 s"
  expect (doing(tab, :pip), charge_on(tab, :pip)) == ("in the air", "0")
  expect forces_on(tab, :pip) == "up 24 > weight 20" and totals(tab) == "+72 0 −72 0 0 0 0"
  expect newest_line(tab) == "Pip leaps! The pull beats its weight of 20."
}

test "wool makes the rod negative, by nine units for each of its eight patches" {
  set_time_limit(120s)
  tab = open_show()
  expect totals(tab) == "0 0 0 0 0 0 0"
  rub_fully(tab, 300.0)
  expect totals(tab) == "+72 0 −72 0 0 0 0"
}

test "silk makes just the two patches that are rubbed positive" {
  set_time_limit(120s)
  tab = open_show()
  strokes = List.filled_by(8, stroke => (760.0, if stroke % 2 == 0 { 60.0 } else { 190.0 }))
  drag_through(tab, [(600.0, 130.0)] + strokes)
  expect totals(tab) == "0 −18 +18 0 0 0 0"
}

test "a pad takes all but three units from the patches on it, and the pond takes the rest" {
  set_time_limit(120s)
  tab = open_show()
  drag_through(tab, [(920.0, 485.0), (195.0, 560.0)])
  drag_through(tab, [(480.0, 565.0), (60.0, 560.0)])
  strokes = List.filled_by(5, stroke => (760.0, if stroke % 2 == 0 { 60.0 } else { 190.0 }))
  drag_through(tab, [(600.0, 130.0)] + strokes + [(760.0, 300.0), (780.0, 510.0)])
  expect totals(tab) == "0 −18 +6 0 +12 0 0"
  drag_through(tab, [(780.0, 501.0), (600.0, 501.0), (600.0, 620.0)])
  expect totals(tab) == "0 −18 0 0 +12 +6 0"
}

// Bruno and Pip go to the far left of the bank, and Moss and Lily to the high pad.
fn clear_the_pond(tab: BrowserTab) {
  drag_through(tab, [(100.0, 565.0), (60.0, 565.0)])
  drag_through(tab, [(290.0, 565.0), (150.0, 565.0)])
  drag_through(tab, [(480.0, 565.0), (1140.0, 450.0)])
  drag_through(tab, [(920.0, 485.0), (1050.0, 450.0)])
}

// The passing rod shifts one electron between the high pad and its frogs, which leaves the total
// at 0.
test "the pond empties a full rod, at two places 30 units apart" {
  set_time_limit(120s)
  (cloth, x, left) = each(
    (300.0, 640.0, "+72 0 0 −1 +1 −72 0"),
    (300.0, 670.0, "+72 0 0 −1 +1 −72 0"),
    (900.0, 670.0, "0 −72 0 +1 −1 +72 0"),
  )
  tab = open_show()
  clear_the_pond(tab)
  rub_fully(tab, cloth)
  drag_through(tab, [(cloth + 156.0, 130.0), (x, 130.0), (x, 620.0)])
  expect totals(tab) == left
}

test "the keys can lay a full rod in the pond" {
  set_time_limit(120s)
  tab = open_show()
  clear_the_pond(tab)
  rub_fully(tab, 300.0)
  tab.focus(canvas)
  hold_key(tab, "right", 500ms)
  hold_key(tab, "down", 3s)
  expect totals(tab) == "+72 0 0 −1 +1 −72 0"
}

test "the four patches that are over the bank keep their charge" {
  set_time_limit(120s)
  tab = open_show()
  clear_the_pond(tab)
  rub_fully(tab, 300.0)
  drag_through(tab, [(456.0, 130.0), (500.0, 130.0), (500.0, 620.0)])
  expect totals(tab) == "+72 0 −36 0 0 −36 0"
}

test "the page fits a phone, a tablet and a small laptop" {
  tab = open_show()
  for (across, down) in [(360, 740), (820, 1100), (1024, 640)] {
    tab.resize(across, down)
    wait(200ms)
    expect not tab.overflows_horizontally(css("html")) and is_covered(tab, 600.0, 130.0)
  }
}

test "clicking about at random breaks nothing" {
  set_time_limit(120s)
  tab = open_show()
  tab.run_random_steps(30)
}
