import test_tabs { BrowserTab, wait }
import ./helpers { color, doing, drag_through, open_show, rub_fully }

with test_tabs

const bruno = (255, 215, 122)
const pip = (220, 247, 147)
const moss = (139, 230, 176)
const lily = (251, 217, 243)

// How wide the writing in a frog's color is, on whichever of these rows has the most of it.
fn written_width(tab: BrowserTab, ink: (Int, Int, Int), middle: Int, rows: [F64]) -> Int {
  widths = rows.map(y => {
    inked = List.filled_by(120, at => middle - 60 + at).filter(x => {
      seen = color(tab, F64(x), y)
      (seen.r - ink.0).abs() + (seen.g - ink.1).abs() + (seen.b - ink.2).abs() < 30
    })

    (inked.last() else 0) - (inked.first() else 0)
  })

  widths.max() else 0
}

test "a frog in the top corner has its name with it, and off the name of the frog below" {
  set_time_limit(120s)
  tab = open_show()
  rub_fully(tab, 300.0)
  drag_through(tab, [(456.0, 130.0), (290.0, 220.0)])
  wait(1s)
  drag_through(tab, [(290.0, 220.0), (290.0, 575.0)])
  wait(6s)
  expect (doing(tab, :bruno), doing(tab, :pip)) == ("on the bank", "in the air")
  expect written_width(tab, pip, 60, [627.0]) == 0
  expect written_width(tab, bruno, 60, [627.0]) > 42
  expect written_width(tab, pip, 60, [111.0]) > 20
}

test "a frog on a pad and one right under it both have names that can be read whole" {
  set_time_limit(120s)
  tab = open_show()
  drag_through(tab, [(920.0, 485.0), (900.0, 485.0)])
  drag_through(tab, [(480.0, 565.0), (900.0, 570.0)])
  middle = each(900, 848)
  if middle != 900 { tab.click("Forces") }
  wait(500ms)
  expect (doing(tab, :moss), doing(tab, :lily)) == ("in the pond", "on foil")
  expect written_width(tab, moss, middle, [627.0]) > 36

  // Lily's name may be above her or below her pad.
  expect written_width(tab, lily, middle, [412.0, 561.0]) > 24
}
