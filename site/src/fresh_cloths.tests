// The "Fresh cloths" button and its key, on the page.
import test_tabs { BrowserTab, css, wait }
import ./helpers {
  canvas, caption, color, commentary, doing, drag_through, events_marked, go_to_tick, is_covered,
  kept_times, leap_paused_at, mark_at, newest_line, open_show, pause_at, point, readings,
  stage_scale, start_lesson, totals,
}

with test_tabs

const fresh_cloths = "Fresh cloths"
const canceled_out = "Both cloths are fresh again. Their charges cancel out."

fn finish_rub() -> BrowserTab {
  tab = start_lesson("Rub")
  wait(9s)
  expect totals(tab) == "+27 −27 0 0 0 0 0"
  tab
}

// Whether anything is drawn where the wool's first mark and its tag go, and then the silk's.
fn drawn_on_cloths(tab: BrowserTab) -> List<Bool> {
  wait(200ms)
  [(308.0, 127.0), (300.0, 236.0), (908.0, 127.0), (900.0, 236.0)].map(
    ((x, y)) => color(tab, x, y).a > 0
  )
}

// The marks on each patch of a rod that's where Rub leaves it. A full patch has three rows of
// three.
fn marks_on_rod(tab: BrowserTab) -> List<Text> {
  List.filled_by(
    8,
    patch => List
      .filled_by(9, cell => {
        (x, y) = (474.0 + F64(patch) * 36.0, 230.0)
        mark_at(tab, x + F64(cell % 3 - 1) * 10.25 + 2.6, y + F64(cell / 3 - 1) * 10.25 + 2.6)
      })
      .filter(mark => mark != "none")
      .join(""),
  )
}

const rubbed_rod: List<Text> = [
  "−−−−−−−−−", "−−−−−−−−−", "−−−−−−−−−", "", "", "+++++++++", "+++++++++", "+++++++++",
]

test "Fresh cloths is disabled on a new page and after Reset, where C does nothing" {
  tab = open_show()
  if each(false, true) {
    drag_through(tab, [(600.0, 130.0), (300.0, 130.0)])
    expect not tab.is_disabled(fresh_cloths)
    tab.click("Reset")
  }

  tab.press("c")
  expect tab.is_disabled(fresh_cloths)
    and newest_line(tab) is none
    and totals(tab) == "0 0 0 0 0 0 0"
}

test "after Rub, Fresh cloths clears just the cloths, and the wool then gains what the rod loses" {
  set_time_limit(120s)
  tab = finish_rub()
  expect drawn_on_cloths(tab) == [true, true, true, true] and marks_on_rod(tab) == rubbed_rod
  tab.click(fresh_cloths)
  expect totals(tab) == "0 0 0 0 0 0 0" and tab.is_disabled(fresh_cloths)
  expect drawn_on_cloths(tab) == [false, false, false, false] and marks_on_rod(tab) == rubbed_rod
  expect commentary(tab) == [
    canceled_out,
    "The silk takes electrons from the patches that it rubs, so they turn positive.",
    "The wool gives electrons to the patches that it rubs, so they turn negative.",
  ]

  strokes = List.filled_by(16, stroke => (if stroke % 2 == 0 { 456.0 } else { 144.0 }, 130.0))
  drag_through(tab, [(600.0, 230.0)] + strokes)
  expect totals(tab) == "+72 0 −72 0 0 0 0" and not tab.is_disabled(fresh_cloths)

  // This time nothing cancels the wool's charge, so the ground shows it.
  expect mark_at(tab, 1133.0, 627.0) == "none"
  tab.press("c")
  wait(200ms)
  expect totals(tab) == "0 0 −72 0 0 +72 0" and mark_at(tab, 1133.0, 627.0) == "+"
  expect newest_line(tab) == "Both cloths are fresh again. The ground gives them 72 electrons."
}

test "C works at once in a pause, leaves the timeline alone, and the lesson goes on" {
  set_time_limit(120s)
  tab = start_lesson("Rub")
  pause_at(tab, 6s)
  expect totals(tab) == "+27 −27 0 0 0 0 0"
  tab.press("c")
  expect totals(tab) == "0 0 0 0 0 0 0" and tab.is_visible("Paused")
  expect kept_times(tab) == "0.000 s to 6.000 s" and events_marked(tab) == "0 events"

  tab.press("p")
  expect tab.is_visible("Let me take over")
  wait(3s)
  expect marks_on_rod(tab) == rubbed_rod and events_marked(tab) == "0 events"
  expect totals(tab) == "0 0 0 0 0 0 0"

  go_to_tick(tab, 1440)
  expect totals(tab) == "+27 −27 0 0 0 0 0"
  tab.press(".")
  expect totals(tab) == "0 0 0 0 0 0 0" and newest_line(tab) == canceled_out
}

test "in Big, C clears the cloths while Pip stays in the hand" {
  set_time_limit(120s)
  tab = finish_rub()
  tab.click("Big")
  point(tab, 290.0, 565.0)
  tab.pointer_down()
  point(tab, 290.0, 400.0)
  expect drawn_on_cloths(tab) == [true, true, true, true] and not tab.is_disabled(fresh_cloths)
  tab.press("c")
  expect drawn_on_cloths(tab) == [false, false, false, false]
  expect caption(tab).ends_with(canceled_out)
  wait(1s)
  expect is_covered(tab, 290.0, 400.0)
  point(tab, 200.0, 400.0)
  wait(200ms)
  expect is_covered(tab, 200.0, 400.0)
  tab.pointer_up()
  wait(2s)
  expect not is_covered(tab, 200.0, 400.0)
}

test "a frog that the keys are carrying stays in the hand, however Fresh cloths is pressed" {
  set_time_limit(120s)
  way = each("key", "click", "double click", "tap")
  tab = open_show()
  drag_through(tab, [(600.0, 130.0), (300.0, 130.0)])
  tab.press_in(canvas, "2")
  match way {
    "key" => tab.press("c")
    "click" => tab.click(fresh_cloths)
    "double click" => tab.double_click(fresh_cloths)
    else => tab.tap(fresh_cloths)
  }

  wait(200ms)
  expect tab.is_disabled(fresh_cloths) and doing(tab, :pip) == "carried"
  tab.press("enter")
  wait(500ms)
  expect doing(tab, :pip) == "on the bank"
}

test "a second finger can press Fresh cloths while the first holds Pip" {
  set_time_limit(120s)
  tab = open_show()
  drag_through(tab, [(600.0, 130.0), (300.0, 130.0)])
  scale = stage_scale(tab)
  tab.finger_down(canvas, 290.0 * scale, 565.0 * scale)
  tab.finger_down(fresh_cloths, 20.0, 10.0, finger: 2)
  expect not tab.is_disabled(fresh_cloths)
  tab.finger_up(finger: 2)
  wait(200ms)
  expect tab.is_disabled(fresh_cloths) and doing(tab, :pip) == "carried"
  expect commentary(tab).count(line => line.starts_with("Both cloths")) == 1
}

test "Fresh cloths is disabled in a replay, where C does nothing" {
  set_time_limit(120s)
  tab = finish_rub()
  go_to_tick(tab, 1440)
  before = readings(tab)
  tab.press("c")
  expect tab.is_disabled(fresh_cloths) and readings(tab) == before
  tab.click("Now")
  expect totals(tab) == "+27 −27 0 0 0 0 0" and not tab.is_disabled(fresh_cloths)
}

test "copying with Ctrl+C leaves the cloths alone" {
  tab = open_show()
  drag_through(tab, [(600.0, 130.0), (300.0, 130.0)])
  tab.press("ctrl+c")
  expect not tab.is_disabled(fresh_cloths)
}

test "Fresh cloths is in one row with the title on a laptop, in Big too" {
  set_time_limit(120s)
  tab = open_show()
  if each(false, true) { tab.press("b") }
  for (across, down) in [(1366, 768), (1366, 657), (1280, 720), (1024, 640)] {
    tab.resize(across, down)
    title = tab.bounding_box(css("h1"))
    expect tab.bounding_box(fresh_cloths).y < title.y + title.height
  }
}

test "on a phone, a finger can reach Fresh cloths" {
  set_time_limit(120s)
  tab = open_show()
  drag_through(tab, [(600.0, 130.0), (300.0, 130.0)])
  tab.resize(each(320, 360), 740)
  if each(false, true) { tab.press("b") }
  expect not tab.overflows_horizontally(css("html, .controls button"))
  expect not tab.is_disabled(fresh_cloths)
  tab.tap(fresh_cloths)
  expect tab.is_disabled(fresh_cloths)
}

test "a replay has fresh cloths and a moved frog from the tick after the pause that had both" {
  set_time_limit(120s)
  tab = leap_paused_at(5s)
  tab.press("c")
  drag_through(tab, [(480.0, 565.0), (700.0, 400.0)])
  for _ in 0..2 { tab.click("Step on") }
  go_to_tick(tab, 5 * 240)
  expect doing(tab, :moss) == "on the bank" and totals(tab) == "+72 0 −72 0 0 0 0"
  tab.click("Step on")
  expect tab.is_visible("Replay")
  expect doing(tab, :moss) == "in the air" and totals(tab) == "0 0 −72 0 0 +72 0"
  expect newest_line(tab) == "Both cloths are fresh again. The ground gives them 72 electrons."
}
