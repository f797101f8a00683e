// What the pointer and the keys do to the rod and the frogs.
import test_tabs { css, wait }
import ./helpers {
  all_doing, canvas, doing, drag_through, hold_key, is_covered, leap_paused_at, marked_ticks,
  open_show, pause_at, point, readings, stage_scale,
}
import ./rules/sites { Name }

with test_tabs

test "the rod is held where it's grabbed, and stays where it's left" {
  tab = open_show()
  drag_through(tab, [(480.0, 130.0), (480.0, 300.0)])
  point(tab, 200.0, 400.0)
  wait(500ms)
  expect is_covered(tab, 730.0, 300.0) and not is_covered(tab, 760.0, 300.0)
}

test "a frog can be carried to a pad" {
  tab = open_show()
  drag_through(tab, [(290.0, 565.0), (1110.0, 400.0)])
  wait(2s)
  expect is_covered(tab, 1110.0, 455.0) and not is_covered(tab, 290.0, 565.0)
}

test "a frog that's dragged right onto a pad, or only pressed there, doesn't fall through it" {
  tab = open_show()
  drag_through(tab, [(290.0, 565.0), (1110.0, 490.0)])
  drag_through(tab, [(920.0, 495.0)])
  wait(2s)
  expect all_doing(tab) == ["on the bank", "on foil", "on the bank", "on foil"]
}

test "a press on a frog's nose doesn't call the rod over" {
  tab = open_show()
  drag_through(tab, [(338.0, 555.0)])
  wait(1s)
  expect is_covered(tab, 600.0, 130.0)
}

test "a press on any part of a sitting frog takes hold of it, and doesn't move it" {
  set_time_limit(120s)
  tab = open_show()
  grid = List.filled_by(35, at => (872.0 + F64(at % 7) * 14.0, 454.0 + F64(at / 7) * 12.0))
  parts = grid.filter(((x, y)) => is_covered(tab, x, y))
  expect parts.size > 15
  for (x, y) in parts {
    point(tab, x, y)
    tab.pointer_down()
    expect doing(tab, :lily) == "carried"
    tab.pointer_up()
    wait(200ms)
    expect doing(tab, :lily) == "on foil" and is_covered(tab, x, y)
  }
}

test "a second finger is ignored, and a touch that's interrupted drops the frog" {
  tab = open_show()
  scale = stage_scale(tab)
  tab.finger_down(canvas, 290.0 * scale, 565.0 * scale)
  tab.finger_move(canvas, 680.0 * scale, 400.0 * scale)
  tab.finger_down(canvas, 200.0 * scale, 300.0 * scale, finger: 2)
  tab.finger_up(finger: 2)
  wait(1s)
  expect is_covered(tab, 680.0, 400.0) and not is_covered(tab, 200.0, 300.0)
  tab.cancel_touch()
  wait(2s)
  expect is_covered(tab, 680.0, 565.0) and not is_covered(tab, 680.0, 400.0)
}

test "an arrow key moves the rod until it's let go, or the stage loses the focus" {
  tab = open_show()
  tab.focus(canvas)
  tab.key_down("down")
  wait(1s)
  tab.key_up("down")
  wait(1s)
  expect is_covered(tab, 600.0, 320.0)

  tab.key_down("down")
  tab.fire_event(canvas, "blur")
  wait(1s)
  expect is_covered(tab, 600.0, 320.0)
}

test "a frog can be put in the pond with the keyboard alone" {
  tab = open_show()
  tab.focus(canvas)
  tab.press("3")
  hold_key(tab, "right", 500ms)
  tab.press("3")
  wait(500ms)
  expect doing(tab, :moss) == "in the pond"
}

test "the keys take any frog to the high pad and to the bank, even while the show is paused" {
  set_time_limit(120s)
  (name, key_name) = each((Name.bruno, "1"), (Name.pip, "2"), (Name.moss, "3"), (Name.lily, "4"))
  tab = open_show()
  tab.focus(canvas)
  for (way, place) in [("right", "on foil"), ("left", "on the bank")] {
    tab.press("p")
    tab.press(key_name)
    expect doing(tab, name) == "carried"
    hold_key(tab, "up", 700ms)
    hold_key(tab, way, 3s)
    tab.press("enter")
    tab.press("p")
    wait(2s)
    expect doing(tab, name) == place and is_covered(tab, 600.0, 130.0)
  }
}

test "the keys drop their frog for another, for a press, or when the stage loses the focus" {
  tab = open_show()
  tab.focus(canvas)
  tab.press("1")
  tab.press("2")
  wait(200ms)
  expect (doing(tab, :bruno), doing(tab, :pip)) == ("on the bank", "carried")
  if each(true, false) {
    tab.fire_event(canvas, "blur")
  } else {
    drag_through(tab, [(600.0, 130.0)])
  }

  hold_key(tab, "down", 1s)
  expect doing(tab, :pip) == "on the bank" and is_covered(tab, 600.0, 320.0)
}

test "a click and a drag on the sky leave a paused lesson to go on as it would have" {
  set_time_limit(120s)
  tab = leap_paused_at(6s)
  drag_through(tab, [(800.0, 300.0)])
  drag_through(tab, [(800.0, 300.0), (700.0, 200.0)])
  expect tab.is_visible("Let me take over")
  tab.press("p")
  pause_at(tab, 10s)

  // These are the ticks at which Pip rears, leaps, clings and shoots away, with no click.
  expect marked_ticks(tab) == [1023, 1595, 1814, 1983]
  expect doing(tab, :lily) == "on foil"
}

test "the rod itself can be dragged in a pause, and a click calls it over once the show runs" {
  tab = open_show()
  tab.press("p")

  // The rod can be held from up to 70 beyond its edge.
  below = each(0.0, 80.0)
  drag_through(tab, [(600.0, 130.0 + below), (600.0, 300.0 + below)])
  tab.press("p")
  wait(1s)
  expect is_covered(tab, 600.0, 300.0) and not is_covered(tab, 600.0, 130.0)
  drag_through(tab, [(950.0, 300.0)])
  wait(1s)
  expect is_covered(tab, 950.0, 300.0) and not is_covered(tab, 600.0, 300.0)
}

// Points all over the stage that are out of reach of the rod and the frogs, six seconds into Leap.
fn empty_points() -> List<(F64, F64)> {
  frogs = [(100.0, 570.0), (290.0, 570.0), (480.0, 570.0), (920.0, 490.0)]
  List
    .filled_by(35, at => (30.0 + F64(at % 7) * 190.0, 30.0 + F64(at / 7) * 155.0))
    .filter(
      ((x, y)) => ((x - 300.0).abs() > 215.0 or (y - 340.0).abs() > 85.0)
        and frogs.all(((frog_x, frog_y)) => (x - frog_x).hypot(y - frog_y) > 70.0)
    )
}

// What's shown two seconds after a pause in Leap, in which the empty stage may have been pressed.
fn after_pause(under_way: Str, is_pressed: Bool) -> List<Text> {
  tab = leap_paused_at(6s)
  if under_way == "a carried frog" { tab.press_in(canvas, "2") }
  if under_way == "a move of the rod" { drag_through(tab, [(300.0, 340.0), (600.0, 250.0)]) }

  if is_pressed {
    for (x, y) in empty_points() {
      drag_through(tab, [(x, y)])
      tab.finger_down(canvas, x * stage_scale(tab), y * stage_scale(tab))
      tab.finger_up()
    }

    // This press is dragged over the rod, and is still down when the show goes on.
    point(tab, 800.0, 300.0)
    tab.pointer_down()
    point(tab, 300.0, 340.0)
  }

  tab.press("p")
  if is_pressed { point(tab, 1000.0, 300.0) }
  pause_at(tab, 8s)
  wait(200ms)
  rod_at = [(300.0, 340.0), (600.0, 250.0)].map(((x, y)) => "{is_covered(tab, x, y)}")
  shown = readings(tab) + tab.texts(css(".lessons .primary")) + rod_at
  tab.close()
  shown
}

test "no press on the empty stage in a pause changes what's under way, then or later" {
  set_time_limit(300s)
  under_way = each("the lesson", "a carried frog", "a move of the rod")
  expect after_pause(under_way, true) == after_pause(under_way, false)
}
