import test_tabs { BrowserTab, css, wait }
import ./helpers {
  canvas, caption, color, commentary, doing, drag_through, events_marked, go_to_tick, is_covered,
  kept_times, leap_paused_at, mark_at, marked_ticks, newest_line, open_show, pause_at, point,
  readings, stage_scale, totals,
}

with test_tabs

const button = "Fresh cloths"
const canceled_out = "Both cloths are fresh again. Their charges cancel out."

fn start_rub() -> BrowserTab {
  tab = open_show()
  tab.click("Rub")
  tab.click("Show me")
  tab
}

fn finish_rub() -> BrowserTab {
  tab = start_rub()
  wait(9s)
  expect totals(tab) == "+27 −27 0 0 0 0 0"
  tab
}

// Whether anything is drawn where the wool's first mark and its tag go, and then the silk's.
fn drawn_on_cloths(tab: BrowserTab) -> List<Bool> {
  wait(200ms)
  [(308.0, 127.0), (300.0, 236.0), (908.0, 127.0), (900.0, 236.0)].map(
    ((x, y)) => color(tab, x, y).a > 0
  )
}

// The marks on each patch of a rod that's where Rub leaves it. A full patch has three rows of
// three.
fn marks_on_rod(tab: BrowserTab) -> List<Text> {
  List.filled_by(
    8,
    patch => List
      .filled_by(9, cell => {
        (x, y) = (474.0 + F64(patch) * 36.0, 230.0)
        mark_at(tab, x + F64(cell % 3 - 1) * 10.25 + 2.6, y + F64(cell / 3 - 1) * 10.25 + 2.6)
      })
      .filter(mark => mark != "none")
      .join(""),
  )
}

const rubbed_rod: List<Text> = [
  "−−−−−−−−−", "−−−−−−−−−", "−−−−−−−−−", "", "", "+++++++++", "+++++++++", "+++++++++",
]

test "Fresh cloths is disabled on a new page and after Reset, where C does nothing" {
  tab = open_show()
  if each(false, true) {
    drag_through(tab, [(600.0, 130.0), (300.0, 130.0)])
    expect not tab.is_disabled(button)
    tab.click("Reset")
  }

  tab.press("c")
  expect tab.is_disabled(button) and newest_line(tab) is none and totals(tab) == "0 0 0 0 0 0 0"
}

test "after Rub, Fresh cloths clears just the cloths, and the wool then gains what the rod loses" {
  set_time_limit(120s)
  tab = finish_rub()
  expect drawn_on_cloths(tab) == [true, true, true, true] and marks_on_rod(tab) == rubbed_rod
  tab.click(button)
  expect totals(tab) == "0 0 0 0 0 0 0" and tab.is_disabled(button)
  expect drawn_on_cloths(tab) == [false, false, false, false] and marks_on_rod(tab) == rubbed_rod
  expect commentary(tab) == [
    canceled_out,
    "The silk takes electrons from the patches that it rubs, so they turn positive.",
    "The wool gives electrons to the patches that it rubs, so they turn negative.",
  ]

  strokes = List.filled_by(16, stroke => (if stroke % 2 == 0 { 456.0 } else { 144.0 }, 130.0))
  drag_through(tab, [(600.0, 230.0)] + strokes)
  expect totals(tab) == "+72 0 −72 0 0 0 0" and not tab.is_disabled(button)

  // This time nothing cancels the wool's charge, so the ground shows it.
  expect mark_at(tab, 1133.0, 627.0) == "none"
  tab.press("c")
  wait(200ms)
  expect totals(tab) == "0 0 −72 0 0 +72 0" and mark_at(tab, 1133.0, 627.0) == "+"
  expect newest_line(tab) == "Both cloths are fresh again. The ground gives them 72 electrons."
}

test "C works at once in a pause, leaves the timeline alone, and the lesson goes on" {
  set_time_limit(120s)
  tab = start_rub()
  pause_at(tab, 6s)
  expect totals(tab) == "+27 −27 0 0 0 0 0"
  tab.press("c")
  expect totals(tab) == "0 0 0 0 0 0 0" and tab.is_visible("Paused")
  expect kept_times(tab) == "0.000 s to 6.000 s" and events_marked(tab) == "0 events"

  tab.press("p")
  expect tab.is_visible("Let me take over")
  wait(3s)
  expect marks_on_rod(tab) == rubbed_rod and events_marked(tab) == "0 events"
  expect totals(tab) == "0 0 0 0 0 0 0"

  go_to_tick(tab, 1440)
  expect totals(tab) == "+27 −27 0 0 0 0 0"
  tab.press(".")
  expect totals(tab) == "0 0 0 0 0 0 0" and newest_line(tab) == canceled_out
}

test "in Big, C clears the cloths while Pip stays in the hand" {
  set_time_limit(120s)
  tab = finish_rub()
  tab.click("Big")
  point(tab, 290.0, 565.0)
  tab.pointer_down()
  point(tab, 290.0, 400.0)
  expect drawn_on_cloths(tab) == [true, true, true, true] and not tab.is_disabled(button)
  tab.press("c")
  expect drawn_on_cloths(tab) == [false, false, false, false]
  expect caption(tab).ends_with(canceled_out)
  wait(1s)
  expect is_covered(tab, 290.0, 400.0)
  point(tab, 200.0, 400.0)
  wait(200ms)
  expect is_covered(tab, 200.0, 400.0)
  tab.pointer_up()
  wait(2s)
  expect not is_covered(tab, 200.0, 400.0)
}

test "a frog that the keys are carrying stays in the hand, however Fresh cloths is pressed" {
  set_time_limit(120s)
  way = each("key", "click", "double click", "tap")
  tab = open_show()
  drag_through(tab, [(600.0, 130.0), (300.0, 130.0)])
  tab.press_in(canvas, "2")
  match way {
    "key" => tab.press("c")
    "click" => tab.click(button)
    "double click" => tab.double_click(button)
    else => tab.tap(button)
  }

  wait(200ms)
  expect tab.is_disabled(button) and doing(tab, :pip) == "carried"
  tab.press("enter")
  wait(500ms)
  expect doing(tab, :pip) == "on the bank"
}

test "a second finger can press Fresh cloths while the first holds Pip" {
  set_time_limit(120s)
  tab = open_show()
  drag_through(tab, [(600.0, 130.0), (300.0, 130.0)])
  scale = stage_scale(tab)
  tab.finger_down(canvas, 290.0 * scale, 565.0 * scale)
  tab.finger_down(button, 20.0, 10.0, finger: 2)
  expect not tab.is_disabled(button)
  tab.finger_up(finger: 2)
  wait(200ms)
  expect tab.is_disabled(button) and doing(tab, :pip) == "carried"
  expect commentary(tab).count(line => line.starts_with("Both cloths")) == 1
}

test "Fresh cloths is disabled in a replay, where C does nothing" {
  set_time_limit(120s)
  tab = finish_rub()
  go_to_tick(tab, 1440)
  before = readings(tab)
  tab.press("c")
  expect tab.is_disabled(button) and readings(tab) == before
  tab.click("Now")
  expect totals(tab) == "+27 −27 0 0 0 0 0" and not tab.is_disabled(button)
}

test "copying with Ctrl+C leaves the cloths alone" {
  tab = open_show()
  drag_through(tab, [(600.0, 130.0), (300.0, 130.0)])
  tab.press("ctrl+c")
  expect not tab.is_disabled(button)
}

test "Fresh cloths is in one row with the title on a laptop, in Big too" {
  set_time_limit(120s)
  tab = open_show()
  if each(false, true) { tab.press("b") }
  for (across, down) in [(1366, 768), (1366, 657), (1280, 720), (1024, 640)] {
    tab.resize(across, down)
    title = tab.bounding_box(css("h1"))
    expect tab.bounding_box(button).y < title.y + title.height
  }
}

test "on a phone, a finger can reach Fresh cloths" {
  set_time_limit(120s)
  tab = open_show()
  drag_through(tab, [(600.0, 130.0), (300.0, 130.0)])
  tab.resize(each(320, 360), 740)
  if each(false, true) { tab.press("b") }
  expect not tab.overflows_horizontally(css("html, .controls button"))
  expect not tab.is_disabled(button)
  tab.tap(button)
  expect tab.is_disabled(button)
}

test "a click and a drag on the sky leave a paused lesson to go on as it would have" {
  set_time_limit(120s)
  tab = leap_paused_at(6s)
  drag_through(tab, [(800.0, 300.0)])
  drag_through(tab, [(800.0, 300.0), (700.0, 200.0)])
  expect tab.is_visible("Let me take over")
  tab.press("p")
  pause_at(tab, 10s)

  // These are the ticks at which Pip rears, leaps, clings and shoots away, with no click.
  expect marked_ticks(tab) == [1023, 1595, 1814, 1983]
  expect doing(tab, :lily) == "on foil"
}

test "the rod itself can be dragged in a pause, and a click calls it over once the show runs" {
  tab = open_show()
  tab.press("p")

  // The rod can be held from up to 70 beyond its edge.
  below = each(0.0, 80.0)
  drag_through(tab, [(600.0, 130.0 + below), (600.0, 300.0 + below)])
  tab.press("p")
  wait(1s)
  expect is_covered(tab, 600.0, 300.0) and not is_covered(tab, 600.0, 130.0)
  drag_through(tab, [(950.0, 300.0)])
  wait(1s)
  expect is_covered(tab, 950.0, 300.0) and not is_covered(tab, 600.0, 300.0)
}

// Points all over the stage that are out of reach of the rod and the frogs, six seconds into Leap.
fn empty_points() -> List<(F64, F64)> {
  frogs = [(100.0, 570.0), (290.0, 570.0), (480.0, 570.0), (920.0, 490.0)]
  List
    .filled_by(35, at => (30.0 + F64(at % 7) * 190.0, 30.0 + F64(at / 7) * 155.0))
    .filter(
      ((x, y)) => ((x - 300.0).abs() > 215.0 or (y - 340.0).abs() > 85.0)
        and frogs.all(((frog_x, frog_y)) => (x - frog_x).hypot(y - frog_y) > 70.0)
    )
}

// What's shown two seconds after a pause in Leap, in which the empty stage may have been pressed.
fn after_pause(under_way: Str, is_pressed: Bool) -> List<Text> {
  tab = leap_paused_at(6s)
  if under_way == "a carried frog" { tab.press_in(canvas, "2") }
  if under_way == "a move of the rod" { drag_through(tab, [(300.0, 340.0), (600.0, 250.0)]) }

  if is_pressed {
    for (x, y) in empty_points() {
      drag_through(tab, [(x, y)])
      tab.finger_down(canvas, x * stage_scale(tab), y * stage_scale(tab))
      tab.finger_up()
    }

    // This press is dragged over the rod, and is still down when the show goes on.
    point(tab, 800.0, 300.0)
    tab.pointer_down()
    point(tab, 300.0, 340.0)
  }

  tab.press("p")
  if is_pressed { point(tab, 1000.0, 300.0) }
  pause_at(tab, 8s)
  wait(200ms)
  rod_at = [(300.0, 340.0), (600.0, 250.0)].map(((x, y)) => "{is_covered(tab, x, y)}")
  shown = readings(tab) + tab.texts(css(".lessons .primary")) + rod_at
  tab.close()
  shown
}

test "no press on the empty stage in a pause changes what's under way, then or later" {
  set_time_limit(300s)
  under_way = each("the lesson", "a carried frog", "a move of the rod")
  expect after_pause(under_way, true) == after_pause(under_way, false)
}
