import math { tau }
import test_tabs { BrowserTab, wait }
import ./helpers {
  color, doing, drag_through, go_to_tick, leap_paused_at, open_show, pause_at, rub_fully,
  shown_time, start_lesson,
}

with test_tabs

const bruno = (255, 215, 122)
const pip = (220, 247, 147)
const moss = (139, 230, 176)
const lily = (251, 217, 243)

// How wide the writing in a frog's color is, on whichever of these rows has the most of it.
fn written_width(tab: BrowserTab, ink: (Int, Int, Int), middle: Int, rows: [F64]) -> Int {
  widths = rows.map(y => {
    inked = List.filled_by(120, at => middle - 60 + at).filter(x => {
      seen = color(tab, F64(x), y)
      (seen.r - ink.0).abs() + (seen.g - ink.1).abs() + (seen.b - ink.2).abs() < 30
    })

    (inked.last() else 0) - (inked.first() else 0)
  })

  widths.max() else 0
}

test "a frog in the top corner has its name with it, and off the name of the frog below" {
  set_time_limit(120s)
  tab = open_show()
  rub_fully(tab, 300.0)
  drag_through(tab, [(456.0, 130.0), (290.0, 220.0)])
  wait(1s)
  drag_through(tab, [(290.0, 220.0), (290.0, 575.0)])
  wait(6s)
  expect (doing(tab, :bruno), doing(tab, :pip)) == ("on the bank", "in the air")
  expect written_width(tab, pip, 60, [627.0]) == 0
  expect written_width(tab, bruno, 60, [627.0]) > 42
  expect written_width(tab, pip, 60, [111.0]) > 20
}

test "a frog on a pad and one right under it both have names that can be read whole" {
  set_time_limit(120s)
  tab = open_show()
  drag_through(tab, [(920.0, 485.0), (900.0, 485.0)])
  drag_through(tab, [(480.0, 565.0), (900.0, 570.0)])
  middle = each(900, 848)
  if middle != 900 { tab.click("Forces") }
  wait(500ms)
  expect (doing(tab, :moss), doing(tab, :lily)) == ("in the pond", "on foil")
  expect written_width(tab, moss, middle, [627.0]) > 36

  // Lily's name may be above her or below her pad.
  expect written_width(tab, lily, middle, [412.0, 561.0]) > 24
}

// Whether a spark's pale rays cross a ring round a point, at a tick of the show.
fn has_spark(tab: BrowserTab, tick: Int, x: F64, y: F64) -> Bool {
  go_to_tick(tab, tick)
  wait(200ms)
  List.filled_by(60, at => F64(at) * tau / 60.0).any(angle => {
    seen = color(tab, x + 31.0 * angle.cos(), y + 31.0 * angle.sin())
    (seen.r - 255).abs() + (seen.g - 246).abs() + (seen.b - 194).abs() < 12
  })
}

test "a spark is drawn where Pip left the rod, but not while he clings or the wool charges it" {
  set_time_limit(120s)
  tab = leap_paused_at(9s)
  tab.click("Marks")
  expect has_spark(tab, 2000, 264.6, 355.5) and shown_time(tab) == "8.333 s"
  expect not has_spark(tab, 1982, 264.6, 355.5) and doing(tab, :pip) == "clinging"
  expect [270.0, 330.0].all(x => not has_spark(tab, 240, x, 115.0))
}

test "a spark is drawn where electrons go onto the rod from the high pad" {
  set_time_limit(120s)
  tab = start_lesson("Foil")
  tab.click("Marks")
  pause_at(tab, 7s)
  expect has_spark(tab, 1500, 1036.0, 478.0) and shown_time(tab) == "6.250 s"
}

fn is_pips_mouth_open(tab: BrowserTab) -> Bool {
  wait(200ms)
  seen = color(tab, 318.5, 543.5)
  (seen.r, seen.g, seen.b) == (122, 36, 64)
}

test "Pip's mouth opens in the very tick that his card says he's rearing" {
  set_time_limit(120s)
  tab = leap_paused_at(5s)
  go_to_tick(tab, 1022)
  expect shown_time(tab) == "4.258 s"
  expect not is_pips_mouth_open(tab) and doing(tab, :pip) == "on the bank"
  tab.click("Step on")
  expect is_pips_mouth_open(tab) and doing(tab, :pip) == "rearing"
}
