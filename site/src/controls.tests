import test_tabs { BrowserTab, css, wait }
import ./helpers { color, drag_through, is_covered, open_show, rub_fully, totals }

with test_tabs

// The sign of the mark that's drawn at a point, by its color.
fn mark_at(tab: BrowserTab, x: F64, y: F64) -> Str {
  seen = color(tab, x, y)
  if seen.r - seen.b > 120 and seen.g < 120 {
    "+"
  } else if seen.b - seen.r > 120 {
    "−"
  } else {
    "none"
  }
}

test "the marks show the rod and its cloth with opposite signs, until they're switched off" {
  set_time_limit(120s)
  (x, on_rod, on_cloth) = each((300.0, "−", "+"), (900.0, "+", "−"))
  tab = open_show()
  rub_fully(tab, x)
  drag_through(tab, [(x + 156.0, 130.0), (x + 156.0, 20.0)])
  expect (mark_at(tab, x + 177.0, 23.0), mark_at(tab, x + 8.0, 127.0)) == (on_rod, on_cloth)
  tab.click("Marks")
  wait(200ms)
  expect (mark_at(tab, x + 177.0, 23.0), mark_at(tab, x + 8.0, 127.0)) == ("none", "none")
}

test "a frog's weight arrow is as long as it is heavy" {
  tab = open_show()
  expect not is_covered(tab, 101.0, 652.0)
  tab.press("f")
  wait(200ms)
  expect tab.attribute("Forces", "aria-pressed") == "true"
  expect is_covered(tab, 101.0, 652.0) and not is_covered(tab, 291.0, 652.0)
  expect is_covered(tab, 291.0, 608.0)
}

test "the Forces button's tip calls it the electric force" {
  expect open_show().attribute("Forces", "data-tip")
    == "Each frog's electric force in yellow, and its weight in white"
}

test "the field's arrows point toward a negative rod" {
  set_time_limit(120s)
  tab = open_show()
  rub_fully(tab, 300.0)
  tab.click("Field")
  wait(200ms)

  // The arrow at (460, 220) is under the middle of the rod, so its barbs are at its upper end.
  expect color(tab, 464.0, 214.0).a > 0 and color(tab, 464.0, 226.0).a == 0
}

test "Pause holds a frog in the air, and Slow lets it down at a quarter of the speed" {
  tab = open_show()
  tab.click("Pause")
  drag_through(tab, [(290.0, 565.0), (680.0, 400.0)])
  wait(1s)
  expect is_covered(tab, 680.0, 400.0) and tab.is_visible("Paused")
  tab.press("s")
  tab.press("p")
  wait(2s)
  expect is_covered(tab, 680.0, 444.0) and not tab.is_visible("Paused")
}

test "Reset clears the charge, and lets go of what was being dragged" {
  tab = open_show()
  drag_through(tab, [(600.0, 130.0), (300.0, 130.0)])
  expect totals(tab) != "0 0 0 0 0 0 0"
  tab.pointer_down()
  tab.press("r")
  helpers.point(tab, 200.0, 130.0)
  wait(500ms)
  expect totals(tab) == "0 0 0 0 0 0 0" and is_covered(tab, 700.0, 130.0)
}

test "under a negative rod, a frog has a plus head, a minus tail and an upward pull" {
  set_time_limit(120s)
  tab = open_show()
  rub_fully(tab, 300.0)
  drag_through(tab, [(456.0, 130.0), (300.0, 290.0)])
  wait(2s)

  // Reared as far as it goes, Pip has its head at (274.8, 527.5) and its tail at (262.4, 582.6).
  expect (mark_at(tab, 283.0, 531.0), mark_at(tab, 270.5, 586.0)) == ("+", "−")

  // The yellow arrow for the pull goes up from between the two.
  tab.click("Forces")
  wait(200ms)
  above_center = color(tab, 269.0, 548.0)
  expect (above_center.r, above_center.g, above_center.b) == (255, 225, 77)
}

test "Big gives the stage more room, and keeps the commentary under it" {
  tab = open_show()
  drag_through(tab, [(600.0, 130.0), (900.0, 130.0)])
  tab.click("Big")
  stage_box = tab.bounding_box(helpers.canvas)
  expect stage_box.width > 1100.0 and stage_box.y + stage_box.height < 800.0
  expect tab.texts(css(".caption"))
    == ["The silk takes electrons from the patches that it rubs, so they turn positive."]
  expect not tab.is_visible("Show me")
  tab.press("b")
  expect tab.is_visible("Show me")
}
