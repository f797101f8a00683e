import test_tabs { BrowserTab, css, wait }
import ./helpers {
  canvas, caption, charge_on, color, doing, drag_through, forces_on, is_covered, leap_paused_at,
  mark_at, newest_line, open_show, point, readings, rub_fully, shown_time, totals,
}

with test_tabs

test "the marks show the rod and its cloth with opposite signs, until they're switched off" {
  set_time_limit(120s)
  (x, on_rod, on_cloth) = each((300.0, "−", "+"), (900.0, "+", "−"))
  tab = open_show()
  rub_fully(tab, x)
  drag_through(tab, [(x + 156.0, 130.0), (x + 156.0, 20.0)])
  expect (mark_at(tab, x + 177.0, 23.0), mark_at(tab, x + 8.0, 127.0)) == (on_rod, on_cloth)
  tab.click("Marks")
  wait(200ms)
  expect (mark_at(tab, x + 177.0, 23.0), mark_at(tab, x + 8.0, 127.0)) == ("none", "none")
}

test "a frog's weight arrow is as long as it is heavy" {
  tab = open_show()
  expect not is_covered(tab, 101.0, 652.0)
  tab.press("f")
  wait(200ms)
  expect tab.attribute("Forces", "aria-pressed") == "true"
  expect is_covered(tab, 101.0, 652.0) and not is_covered(tab, 291.0, 652.0)
  expect is_covered(tab, 291.0, 608.0)
}

test "the Forces button's tip calls it the electric force" {
  expect open_show().attribute("Forces", "data-tip")
    == "Each frog's electric force in yellow, and its weight in white"
}

test "the field's arrows point toward a negative rod" {
  set_time_limit(120s)
  tab = open_show()
  rub_fully(tab, 300.0)
  tab.click("Field")
  wait(200ms)

  // The arrow at (460, 220) is under the middle of the rod, so its barbs are at its upper end.
  expect color(tab, 464.0, 214.0).a > 0 and color(tab, 464.0, 226.0).a == 0
}

test "Pause holds a frog in the air, and Slow lets it down at a quarter of the speed" {
  tab = open_show()
  tab.click("Pause")
  drag_through(tab, [(290.0, 565.0), (680.0, 400.0)])
  wait(1s)
  expect is_covered(tab, 680.0, 400.0) and tab.is_visible("Paused")
  tab.press("s")
  tab.press("p")
  wait(2s)
  expect is_covered(tab, 680.0, 444.0) and not tab.is_visible("Paused")
}

test "Reset clears the charge, and lets go of what was being dragged" {
  tab = open_show()
  drag_through(tab, [(600.0, 130.0), (300.0, 130.0)])
  expect totals(tab) != "0 0 0 0 0 0 0"
  tab.pointer_down()
  tab.press("r")
  point(tab, 200.0, 130.0)
  wait(500ms)
  expect totals(tab) == "0 0 0 0 0 0 0" and is_covered(tab, 700.0, 130.0)
}

test "under a negative rod, a frog has a plus head, a minus tail and an upward pull" {
  set_time_limit(120s)
  tab = open_show()
  rub_fully(tab, 300.0)
  drag_through(tab, [(456.0, 130.0), (300.0, 290.0)])
  wait(2s)

  // Reared as far as it goes, Pip has its head at (274.8, 527.5) and its tail at (262.4, 582.6).
  expect (mark_at(tab, 283.0, 531.0), mark_at(tab, 270.5, 586.0)) == ("+", "−")

  // The yellow arrow for the pull goes up from between the two.
  tab.click("Forces")
  wait(200ms)
  above_center = color(tab, 269.0, 548.0)
  expect (above_center.r, above_center.g, above_center.b) == (255, 225, 77)
}

test "Big gives the stage more room, and keeps the commentary under it" {
  tab = open_show()
  drag_through(tab, [(600.0, 130.0), (900.0, 130.0)])
  tab.click("Big")
  stage_box = tab.bounding_box(canvas)
  expect stage_box.width > 1100.0 and stage_box.y + stage_box.height < 800.0
  expect caption(tab)
    == "The silk takes electrons from the patches that it rubs, so they turn positive."
  expect not tab.is_visible("Show me")
  tab.press("b")
  expect tab.is_visible("Show me")
}

test "the event buttons go through Leap's four events, and no further" {
  set_time_limit(120s)
  lines = [
    "Pip shoots away! Like charges repel.",
    "Pip clings to the rod.",
    "Pip leaps! The pull beats its weight of 20.",
    "Pip rears up, pulled by the charge in its head.",
  ]
  tab = leap_paused_at(10s)
  expect tab.is_disabled("Next event") and tab.is_disabled("Now") and not tab.is_visible("Replay")
  for line in lines {
    tab.click("Previous event")
    expect newest_line(tab) == line and tab.is_visible("Replay")
  }

  expect tab.is_disabled("Previous event")
  for line in lines.reversed()[1..] {
    tab.press("]")
    expect newest_line(tab) == line
  }

  expect tab.is_disabled("Next event") and tab.is_visible("Replay")
}

// Whether the yellow arrow of an electric force is drawn by Pip, as he hangs under the rod in Leap.
fn has_force_by_pip(tab: BrowserTab) -> Bool {
  wait(200ms)
  [320.0, 440.0].any(y => List.filled_by(50, at => 250.0 + F64(at) * 2.0).any(x => {
    seen = color(tab, x, y)
    (seen.r, seen.g, seen.b) == (255, 225, 77)
  }))
}

test "one step back from the throw, Pip is clinging with no charge, and Forces can be turned on" {
  set_time_limit(120s)
  tab = leap_paused_at(10s)
  tab.click("Previous event")
  at_throw = readings(tab)
  expect (doing(tab, :pip), charge_on(tab, :pip)) == ("at the rod", "−16")
  expect totals(tab) == "+72 0 −56 −16 0 0 0" and not has_force_by_pip(tab)

  tab.click("Step back")
  expect (doing(tab, :pip), charge_on(tab, :pip)) == ("clinging", "0")
  expect forces_on(tab, :pip) == "up 492 > weight 20"
  expect totals(tab) == "+72 0 −72 0 0 0 0" and newest_line(tab) == "Pip clings to the rod."
  expect not has_force_by_pip(tab)
  tab.click("Forces")
  expect has_force_by_pip(tab)

  tab.click("Step on")
  expect readings(tab) == at_throw and has_force_by_pip(tab)
}

test "a step pauses the show, and lets go of a frog that a pointer or the keys were carrying" {
  (step, is_by_keys) = (each(",", "."), each(false, true))
  tab = open_show()
  if is_by_keys {
    tab.press_in(canvas, "2")
  } else {
    point(tab, 290.0, 565.0)
    tab.pointer_down()
  }

  wait(200ms)
  expect doing(tab, :pip) == "carried"
  tab.press(step)
  expect tab.is_visible("Paused") and tab.is_visible("Replay") == (step == ",")
  tab.press("n")
  expect tab.is_visible("Paused") and not tab.is_visible("Replay")
  tab.press("p")
  point(tab, 680.0, 300.0)
  wait(200ms)
  expect doing(tab, :pip) == "on the bank"
}

test "a step lets go of a rod that a pointer or an arrow key was moving" {
  tab = open_show()
  if each(false, true) {
    tab.focus(canvas)
    tab.key_down("down")
  } else {
    point(tab, 600.0, 130.0)
    tab.pointer_down()
  }

  tab.press(",")
  tab.press("p")
  wait(200ms)
  point(tab, 600.0, 400.0)
  wait(1s)
  expect is_covered(tab, 600.0, 130.0) and not tab.is_visible("Replay")
}

test "the key of a disabled button does nothing, and keys still work once the focused one is" {
  tab = open_show()
  for key_name in ["[", "]", "n", "t"] { tab.press(key_name) }
  expect not tab.is_visible("Paused")
  tab.click("Step back")
  tab.click("Now")
  expect tab.is_disabled("Now")
  tab.press(",")
  expect tab.is_visible("Replay")
}

fn switched_on(tab: BrowserTab) -> List<Text> { tab.texts(css(".controls [aria-pressed=true]")) }

test "Reset and Show me turn Pause off, and leave the other switches as they are" {
  set_time_limit(120s)
  tab = open_show()
  for key_name in ["m", "f", "e", "s", "p", "b", "r"] { tab.press(key_name) }
  expect switched_on(tab) == ["Forces", "Field", "Slow", "Big"]
  for key_name in ["b", "p"] { tab.press(key_name) }
  expect switched_on(tab) == ["Forces", "Field", "Slow", "Pause"]
  tab.click("Show me")
  expect switched_on(tab) == ["Forces", "Field", "Slow"]
  wait(4s)
  expect shown_time(tab) == "1.000 s"
}
