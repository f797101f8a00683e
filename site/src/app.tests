import test_tabs { BrowserTab, css, wait }
import ./helpers {
  all_doing, canvas, color, doing, drag_through, hold_key, is_covered, open_show, point, rub_fully,
  stage_scale, totals,
}
import ./rules/sites { Name }

with test_tabs

test "the show opens with the rod between the cloths, three frogs on the bank and one on a pad" {
  tab = open_show()
  expect is_covered(tab, 600.0, 130.0) and not is_covered(tab, 600.0, 400.0)
  expect [100.0, 290.0, 480.0].all(x => is_covered(tab, x, 565.0))
  expect not is_covered(tab, 195.0, 565.0)

  (pip, lily) = (color(tab, 290.0, 565.0), color(tab, 920.0, 485.0))
  expect pip.g > pip.r and lily.r > lily.g
}

test "wool makes the rod negative, by nine units for each of its eight patches" {
  set_time_limit(120s)
  tab = open_show()
  expect totals(tab) == "0 0 0 0 0 0 0"
  rub_fully(tab, 300.0)
  expect totals(tab) == "+72 0 −72 0 0 0 0"
}

test "silk makes just the two patches that are rubbed positive" {
  set_time_limit(120s)
  tab = open_show()
  strokes = List.filled_by(8, stroke => (760.0, if stroke % 2 == 0 { 60.0 } else { 190.0 }))
  drag_through(tab, [(600.0, 130.0)] + strokes)
  expect totals(tab) == "0 −18 +18 0 0 0 0"
}

test "the rod is held where it's grabbed, and stays where it's left" {
  tab = open_show()
  drag_through(tab, [(480.0, 130.0), (480.0, 300.0)])
  point(tab, 200.0, 400.0)
  wait(500ms)
  expect is_covered(tab, 730.0, 300.0) and not is_covered(tab, 760.0, 300.0)
}

test "a frog can be carried to a pad" {
  tab = open_show()
  drag_through(tab, [(290.0, 565.0), (1110.0, 400.0)])
  wait(2s)
  expect is_covered(tab, 1110.0, 455.0) and not is_covered(tab, 290.0, 565.0)
}

test "a frog that's dragged right onto a pad, or only pressed there, doesn't fall through it" {
  tab = open_show()
  drag_through(tab, [(290.0, 565.0), (1110.0, 490.0)])
  drag_through(tab, [(920.0, 495.0)])
  wait(2s)
  expect all_doing(tab) == ["on the bank", "on foil", "on the bank", "on foil"]
}

test "a press on a frog's nose doesn't call the rod over" {
  tab = open_show()
  drag_through(tab, [(338.0, 555.0)])
  wait(1s)
  expect is_covered(tab, 600.0, 130.0)
}

test "a press on any part of a sitting frog takes hold of it, and doesn't move it" {
  set_time_limit(120s)
  tab = open_show()
  grid = List.filled_by(35, at => (872.0 + F64(at % 7) * 14.0, 454.0 + F64(at / 7) * 12.0))
  parts = grid.filter(((x, y)) => is_covered(tab, x, y))
  expect parts.size > 15
  for (x, y) in parts {
    point(tab, x, y)
    tab.pointer_down()
    expect doing(tab, :lily) == "carried"
    tab.pointer_up()
    wait(200ms)
    expect doing(tab, :lily) == "on foil" and is_covered(tab, x, y)
  }
}

test "a second finger is ignored, and a touch that's interrupted drops the frog" {
  tab = open_show()
  scale = stage_scale(tab)
  tab.finger_down(canvas, 290.0 * scale, 565.0 * scale)
  tab.finger_move(canvas, 680.0 * scale, 400.0 * scale)
  tab.finger_down(canvas, 200.0 * scale, 300.0 * scale, finger: 2)
  tab.finger_up(finger: 2)
  wait(1s)
  expect is_covered(tab, 680.0, 400.0) and not is_covered(tab, 200.0, 300.0)
  tab.cancel_touch()
  wait(2s)
  expect is_covered(tab, 680.0, 565.0) and not is_covered(tab, 680.0, 400.0)
}

test "an arrow key moves the rod until it's let go, or the stage loses the focus" {
  tab = open_show()
  tab.focus(canvas)
  tab.key_down("down")
  wait(1s)
  tab.key_up("down")
  wait(1s)
  expect is_covered(tab, 600.0, 320.0)

  tab.key_down("down")
  tab.fire_event(canvas, "blur")
  wait(1s)
  expect is_covered(tab, 600.0, 320.0)
}

test "a frog can be put in the pond with the keyboard alone" {
  tab = open_show()
  tab.focus(canvas)
  tab.press("3")
  hold_key(tab, "right", 500ms)
  tab.press("3")
  wait(500ms)
  expect doing(tab, :moss) == "in the pond"
}

test "the keys take any frog to the high pad and to the bank, even while the show is paused" {
  set_time_limit(120s)
  (name, key_name) = each((Name.bruno, "1"), (Name.pip, "2"), (Name.moss, "3"), (Name.lily, "4"))
  tab = open_show()
  tab.focus(canvas)
  for (way, place) in [("right", "on foil"), ("left", "on the bank")] {
    tab.press("p")
    tab.press(key_name)
    expect doing(tab, name) == "carried"
    hold_key(tab, "up", 700ms)
    hold_key(tab, way, 3s)
    tab.press("enter")
    tab.press("p")
    wait(2s)
    expect doing(tab, name) == place and is_covered(tab, 600.0, 130.0)
  }
}

test "the keys drop their frog for another, for a press, or when the stage loses the focus" {
  tab = open_show()
  tab.focus(canvas)
  tab.press("1")
  tab.press("2")
  wait(200ms)
  expect (doing(tab, :bruno), doing(tab, :pip)) == ("on the bank", "carried")
  if each(true, false) {
    tab.fire_event(canvas, "blur")
  } else {
    drag_through(tab, [(600.0, 130.0)])
  }

  hold_key(tab, "down", 1s)
  expect doing(tab, :pip) == "on the bank" and is_covered(tab, 600.0, 320.0)
}

test "a pad takes all but three units from the patches on it, and the pond takes the rest" {
  set_time_limit(120s)
  tab = open_show()
  drag_through(tab, [(920.0, 485.0), (195.0, 560.0)])
  drag_through(tab, [(480.0, 565.0), (60.0, 560.0)])
  strokes = List.filled_by(5, stroke => (760.0, if stroke % 2 == 0 { 60.0 } else { 190.0 }))
  drag_through(tab, [(600.0, 130.0)] + strokes + [(760.0, 300.0), (780.0, 510.0)])
  expect totals(tab) == "0 −18 +6 0 +12 0 0"
  drag_through(tab, [(780.0, 501.0), (600.0, 501.0), (600.0, 620.0)])
  expect totals(tab) == "0 −18 0 0 +12 +6 0"
}

// Bruno and Pip go to the far left of the bank, and Moss and Lily to the high pad.
fn clear_the_pond(tab: BrowserTab) {
  drag_through(tab, [(100.0, 565.0), (60.0, 565.0)])
  drag_through(tab, [(290.0, 565.0), (150.0, 565.0)])
  drag_through(tab, [(480.0, 565.0), (1140.0, 450.0)])
  drag_through(tab, [(920.0, 485.0), (1050.0, 450.0)])
}

// The passing rod shifts one electron between the high pad and its frogs, which leaves the total
// at 0.
test "the pond empties a full rod, at two places 30 units apart" {
  set_time_limit(120s)
  (cloth, x, left) = each(
    (300.0, 640.0, "+72 0 0 −1 +1 −72 0"),
    (300.0, 670.0, "+72 0 0 −1 +1 −72 0"),
    (900.0, 670.0, "0 −72 0 +1 −1 +72 0"),
  )
  tab = open_show()
  clear_the_pond(tab)
  rub_fully(tab, cloth)
  drag_through(tab, [(cloth + 156.0, 130.0), (x, 130.0), (x, 620.0)])
  expect totals(tab) == left
}

test "the keys can lay a full rod in the pond" {
  set_time_limit(120s)
  tab = open_show()
  clear_the_pond(tab)
  rub_fully(tab, 300.0)
  tab.focus(canvas)
  hold_key(tab, "right", 500ms)
  hold_key(tab, "down", 3s)
  expect totals(tab) == "+72 0 0 −1 +1 −72 0"
}

test "the four patches that are over the bank keep their charge" {
  set_time_limit(120s)
  tab = open_show()
  clear_the_pond(tab)
  rub_fully(tab, 300.0)
  drag_through(tab, [(456.0, 130.0), (500.0, 130.0), (500.0, 620.0)])
  expect totals(tab) == "+72 0 −36 0 0 −36 0"
}

test "the page fits a phone, a tablet and a small laptop" {
  tab = open_show()
  for (across, down) in [(360, 740), (820, 1100), (1024, 640)] {
    tab.resize(across, down)
    wait(200ms)
    expect not tab.overflows_horizontally(css("html")) and is_covered(tab, 600.0, 130.0)
  }
}

test "clicking about at random breaks nothing" {
  set_time_limit(120s)
  tab = open_show()
  tab.run_random_steps(30)
}
