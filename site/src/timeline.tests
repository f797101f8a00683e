import test_tabs { BrowserTab, css, wait }
import ./helpers {
  advice, canvas, caption, charge_on, commentary, doing, drag_through, events_marked, go_to_tick,
  hint, hold_key, is_covered, kept_times, leap_paused_at, marked_ticks, newest_line, open_show,
  pause_at, point, readings, rub_fully, shown_tick, shown_time, start_lesson, totals,
}

with test_tabs

test "Leap's four events are marked where the thumb is when it's on them" {
  set_time_limit(120s)
  tab = leap_paused_at(10s)
  expect events_marked(tab) == "4 events" and kept_times(tab) == "0.000 s to 10.000 s"
  expect marked_ticks(tab) == [1023, 1595, 1814, 1983]
  times = ["8.262 s", "7.558 s", "6.646 s", "4.263 s"]
  for time in times {
    tab.click("Previous event")
    expect shown_time(tab) == time
  }

  for time in times.reversed()[1..] {
    tab.click("Next event")
    expect shown_time(tab) == time
  }

  // A pixel is about three ticks wide.
  (track, first_mark) = (tab.bounding_box("Timeline"), tab.bounding_box(css(".marks path")))
  tab.point_at("Timeline", first_mark.x - track.x, track.height / 2.0)
  tab.pointer_down()
  expect (shown_tick(tab) - 1023).abs() <= 3
}

test "the timeline follows a pointer or its keys, pauses the show, and then follows the replay" {
  tab = open_show()
  wait(2s)
  track = tab.bounding_box("Timeline")
  tab.point_at("Timeline", track.width - 4.0, track.height / 2.0)
  tab.pointer_down()
  expect tab.is_visible("Paused") and not tab.is_visible("Replay")
  present = shown_tick(tab)
  tab.point_at("Timeline", track.width / 2.0, track.height / 2.0)
  tab.pointer_up()
  expect (shown_tick(tab) - present / 2).abs() <= 1 and tab.is_visible("Replay")

  tab.press("home")
  expect shown_time(tab) == "0.000 s" and tab.is_disabled("Step back")
  tab.press("right")
  expect shown_time(tab) == "0.004 s"
  tab.press("p")
  wait(1s)
  expect tab.is_focused("Timeline") and (shown_tick(tab) - 241).abs() <= 1
  played = shown_tick(tab)
  tab.press("left")
  expect shown_tick(tab) == played - 1 and tab.is_visible("Paused")
  tab.press("end")
  expect shown_tick(tab) == present and not tab.is_visible("Replay")
}

test "a thumb that's dragged away and back to where it was still follows the show" {
  tab = open_show()
  pause_at(tab, 1s)
  track = tab.bounding_box("Timeline")
  tab.point_at("Timeline", track.width - 4.0, track.height / 2.0)
  tab.pointer_down()
  for x in [100.0, track.width - 4.0] { tab.point_at("Timeline", x, track.height / 2.0) }
  tab.pointer_up()
  tab.press(",")
  expect shown_tick(tab) == 239
}

test "a step's key repeats while it's held, and runs new ticks at the present" {
  tab = open_show()
  pause_at(tab, 1s)
  for (key_name, presses, time) in [(",", 3, "0.987 s"), (".", 6, "1.012 s")] {
    tab.key_down(key_name)
    for _ in 1..presses { tab.key_repeat(key_name) }
    tab.key_up(key_name)
    expect shown_time(tab) == time
  }

  expect kept_times(tab) == "0.000 s to 1.012 s" and not tab.is_visible("Replay")
}

test "Foil has one event, which keys alone can reach in Big, where the caption follows" {
  set_time_limit(120s)
  tab = start_lesson("Foil")
  wait(11s)
  tab.press("[")
  expect events_marked(tab) == "1 event" and shown_time(tab) == "6.171 s"
  expect totals(tab) == "0 −72 +60 0 +12 0 0"
  tab.press(",")
  expect totals(tab) == "0 −72 +72 0 0 0 0"

  rubbed = "The silk takes electrons from the patches that it rubs, so they turn positive."
  for key_name in ["n", "b", "["] { tab.press(key_name) }
  expect shown_time(tab) == "6.171 s"
  expect caption(tab) == "{rubbed} The rod touches a pad, and charge spreads across the foil."
  tab.press(",")
  expect caption(tab) == rubbed
}

test "nothing moves in a replay, and the lesson then goes on as if nobody had looked back" {
  set_time_limit(120s)
  unwatched = leap_paused_at(15s)
  expected = readings(unwatched)
  unwatched.close()

  tab = leap_paused_at(7s)
  go_to_tick(tab, 480)
  before = readings(tab)
  expect advice(tab) is none
  drag_through(tab, [(290.0, 565.0), (680.0, 400.0)])
  drag_through(tab, [(600.0, 300.0), (900.0, 400.0)])
  hold_key(tab, "down", 500ms)
  tab.press("2")
  expect readings(tab) == before and shown_time(tab) == "2.000 s"
  expect is_covered(tab, 290.0, 565.0) and not is_covered(tab, 680.0, 400.0)
  expect tab.is_visible("Replay") and advice(tab) is not none

  tab.press("p")
  wait(4900ms)
  expect tab.is_visible("Replay")
  wait(200ms)
  expect not tab.is_visible("Replay") and tab.is_visible("Let me take over")
  pause_at(tab, 15s)
  expect readings(tab) == expected
  go_to_tick(tab, 8 * 240)
  tab.press("]")
  expect shown_time(tab) == "8.262 s" and tab.is_visible("Pip takes 16 electrons from the rod.")
}

test "a show that was made by hand plays again on Slow, with the move made during its pause" {
  set_time_limit(120s)
  tab = open_show()
  rub_fully(tab, 900.0)
  tab.click("Pause")
  paused_at = shown_tick(tab)
  drag_through(tab, [(100.0, 565.0), (400.0, 300.0), (650.0, 565.0)])
  tab.click("Pause")
  drag_through(tab, [(1056.0, 130.0), (650.0, 250.0), (650.0, 340.0)])
  wait(500ms)
  tab.click("Pause")
  (present, at_present) = (shown_tick(tab), readings(tab))
  expect at_present.has("Bruno leaps! The pull beats its weight of 40.")

  for (tick, place) in [(paused_at, "on the bank"), (paused_at + 9, "in the pond")] {
    go_to_tick(tab, tick)
    expect doing(tab, :bruno) == place
    tab.click("Now")
    expect readings(tab) == at_present and tab.is_visible("Paused")
  }

  go_to_tick(tab, 0)
  expect totals(tab) == "0 0 0 0 0 0 0" and doing(tab, :bruno) == "on the bank"
  expect newest_line(tab) is none and hint(tab) is none
  tab.click("Slow")
  tab.click("Pause")
  wait(Duration.from_ms(present * 4000 / 240 - 200))
  tab.click("Pause")
  expect present - 20 < shown_tick(tab) < present
  for _ in shown_tick(tab)..present { tab.press(".") }
  expect readings(tab) == at_present and not tab.is_visible("Replay")
}

test "Now leaves a replay that's playing, and the show goes on" {
  tab = open_show()
  pause_at(tab, 2s)
  go_to_tick(tab, 0)
  tab.press("p")
  tab.press("n")
  expect shown_time(tab) == "2.000 s" and not tab.is_visible("Paused")
  wait(500ms)
  expect shown_tick(tab) > 480
}

test "Try from here at Pip's rearing stops the lesson and the rod, and keeps the rubbing" {
  set_time_limit(120s)
  tab = leap_paused_at(10s)
  expect tab.is_disabled("Try from here")
  for _ in 0..4 { tab.press("[") }
  at_rearing = readings(tab)
  tab.click("Try from here")
  expect readings(tab) == at_rearing and kept_times(tab) == "0.000 s to 4.263 s"
  expect tab.is_visible("Paused") and not tab.is_visible("Replay") and tab.is_visible("Show me")
  expect tab.is_disabled("Try from here") and tab.is_disabled("Now")

  tab.click("Pause")
  wait(10s)
  expect totals(tab) == "+72 0 −72 0 0 0 0" and events_marked(tab) == "1 event"
  expect newest_line(tab) == "Pip rears up, pulled by the charge in its head."
  expect is_covered(tab, 400.0, 262.0) and not is_covered(tab, 400.0, 295.0)
  go_to_tick(tab, 120)
  expect newest_line(tab)
    == "The wool gives electrons to the patches that it rubs, so they turn negative."
  expect not ["0 0 0 0 0 0 0", "+72 0 −72 0 0 0 0"].has(totals(tab))
}

test "after Try from here at the throw, Pip flies on and meets Bruno when he did before" {
  set_time_limit(120s)
  meeting = "Bruno and Pip touch, and share charge."
  tab = leap_paused_at(10s)
  for key_name in ["[", "t", "p"] { tab.press(key_name) }
  wait(200ms)
  expect charge_on(tab, :pip) == "−16"
  wait(200ms)
  go_to_tick(tab, 2045)
  expect not commentary(tab).has(meeting)
  for _ in 0..3 { tab.press(".") }
  expect newest_line(tab) == meeting and shown_time(tab) == "8.533 s"
}

test "Try from here drops a frog that was being carried, and leaves the show running" {
  tab = open_show()
  point(tab, 290.0, 565.0)
  tab.pointer_down()
  point(tab, 290.0, 400.0)
  wait(1s)
  tab.pointer_up()
  go_to_tick(tab, 120)
  tab.press("p")
  wait(200ms)
  expect doing(tab, :pip) == "carried"
  tab.press("t")
  expect doing(tab, :pip) == "in the air"
  wait(2s)
  expect doing(tab, :pip) == "on the bank"
}

test "each way of trying to take over in a replay has the stage say how" {
  tab = leap_paused_at(1s)
  for way in ["pointer", "down", "2", "button"] {
    tab.press(",")
    expect advice(tab) is none
    match way {
      "pointer" => tab.tap(canvas)
      "button" => tab.click("Let me take over")
      else => tab.press_in(canvas, way)
    }

    expect tab.is_visible("To take over, press “Try from here” (T) or “Now” (N).")
  }

  tab.press("t")
  expect advice(tab) is none
}

test "six minutes into Leap, the timeline has the last five, and memory has stopped growing" {
  set_time_limit(10m)
  tab = open_show()

  // A small, plain picture is quicker to draw.
  tab.resize(400, 700)
  tab.click("Marks")
  tab.click("Show me")
  pause_at(tab, 320s)
  when_full = tab.memory()
  tab.press("p")
  pause_at(tab, 360s)

  // Forty seconds that were all kept would take over 800 KB.
  expect tab.memory() - when_full < 100_000
  expect kept_times(tab) == "60.000 s to 360.000 s" and events_marked(tab) == "0 events"
  tab.press_in("Timeline", "home")
  expect shown_time(tab) == "60.000 s" and totals(tab) == "+72 0 −44 −10 0 −18 0"
  expect tab.is_disabled("Step back") and tab.is_disabled("Previous event")
  tab.click("Reset")
  expect kept_times(tab) == "0.000 s to 0.000 s" and tab.is_disabled("Step back")
}

test "Reset and Show me leave nothing to go back to, even during a replay" {
  set_time_limit(120s)
  tab = leap_paused_at(5s)
  tab.click("Previous event")
  if each(true, false) {
    tab.click("Reset")
  } else {
    tab.click("Let me take over")
    tab.click("Show me")
  }

  expect kept_times(tab) == "0.000 s to 0.000 s" and events_marked(tab) == "0 events"
  expect tab.is_disabled("Step back") and not tab.is_visible("Replay")
  expect totals(tab) == "0 0 0 0 0 0 0"
}

fn fits_within(tab: BrowserTab, target: Str, across: F64, down: F64) -> Bool {
  tab.bounding_boxes(target)
    .all(box => box.x >= 0.0 and box.x + box.width <= across and box.y + box.height <= down)
}

test "everything fits at 1366 by 768, in Big too" {
  tab = open_show()
  tab.resize(1366, 768)
  for key_name in [",", "b"] {
    tab.press(key_name)
    expect fits_within(tab, css("html, .timeline *, .totals, .caption"), 1366.0, 768.0)
  }
}

test "on a phone, a finger can reach the timeline and each of its buttons" {
  set_time_limit(120s)
  tab = leap_paused_at(7s)
  tab.resize(360, 740)
  if each(false, true) { tab.press("b") }
  expect not tab.overflows_horizontally(css("html, .replay-controls button"))
  for (label, time) in [
    ("Previous event", "6.646 s"), ("Step back", "6.642 s"), ("Next event", "6.646 s"),
    ("Step on", "6.650 s"), ("Now", "7.000 s"), ("Timeline", "3.500 s"),
    ("Try from here", "3.500 s"),
  ] {
    tab.tap(label)
    expect shown_time(tab) == time
  }

  expect kept_times(tab) == "0.000 s to 3.500 s"
}
