import test_tabs { css, wait }
import ./helpers {
  canvas, commentary, doing, drag_through, events_marked, forces_on, hint, newest_line, open_show,
  pause_at, rub_fully, shown_time, start_lesson, totals,
}

with test_tabs

test "Show me plays the chosen lesson to its end, on a stage that's been cleared" {
  set_time_limit(120s)
  tab = open_show()
  drag_through(tab, [(600.0, 130.0), (200.0, 130.0)])
  tab.click("Pause")
  tab.click("Rub")
  tab.click("Show me")
  expect not tab.is_visible("Show me")
  wait(9s)
  expect totals(tab) == "+27 −27 0 0 0 0 0" and tab.is_visible("Show me")
}

test "a demonstration stops when someone takes the rod, or turns to another lesson" {
  set_time_limit(120s)
  tab = open_show()
  for way in ["button", "tab", "pointer", "key"] {
    tab.click("Show me")
    wait(300ms)
    match way {
      "button" => tab.click("Let me take over")
      "tab" => tab.click("Foil")
      "pointer" => drag_through(tab, [(600.0, 250.0)])
      else => tab.press_in(canvas, "down")
    }

    wait(600ms)
    stopped_at = totals(tab)
    wait(600ms)
    expect totals(tab) == stopped_at and tab.is_visible("Show me")
  }
}

test "an answer is hidden again for the next question" {
  tab = open_show()
  tab.click("The answer")
  expect tab.is_visible(css("details p"))
  tab.click("Pond")
  expect not tab.is_visible(css("details p"))
}

test "the hint leads a newcomer from the cloth to the first leap" {
  set_time_limit(120s)
  tab = open_show()
  expect hint(tab) == "Drag the rod to and fro across a cloth"
  rub_fully(tab, 300.0)
  expect hint(tab) == "Now lower it slowly over a frog"
  drag_through(tab, [(456.0, 130.0), (300.0, 350.0)])
  wait(1s)
  expect hint(tab) is none
}

test "in Leap, Bruno ends up pushed and flat on the bank, and is never said to rear" {
  set_time_limit(120s)
  tab = open_show()
  tab.click("Show me")
  for _ in 0..30 {
    wait(1s)
    expect not commentary(tab).any(line => line.starts_with("Bruno rears"))
  }

  expect doing(tab, :bruno) == "on the bank"
  expect forces_on(tab, :bruno).starts_with("down")
}

test "Cling has four events, and leaves Pip clinging with no charge" {
  set_time_limit(120s)
  tab = start_lesson("Cling")
  pause_at(tab, 15s)
  expect (doing(tab, :pip), forces_on(tab, :pip)) == ("clinging", "up 52 > weight 20")
  expect totals(tab) == "+27 0 −27 0 0 0 0" and events_marked(tab) == "4 events"
  tab.press_in("Timeline", "home")
  for (time, line) in [
    ("3.075 s", "Pip rears up, pulled by the charge in its head."),
    ("3.658 s", "Pip leaps! The pull beats its weight of 20."),
    ("3.875 s", "Pip clings to the rod."),
    ("6.746 s", "Moss rears up, pulled by the charge in its head."),
  ] {
    tab.click("Next event")
    expect shown_time(tab) == time and newest_line(tab) == line
  }
}

test "Pond has three events, in which Lily leaps with the ground's charge and brings back the rod's" {
  set_time_limit(120s)
  tab = start_lesson("Pond")
  pause_at(tab, 15s)
  expect totals(tab) == "+72 0 −60 0 0 −12 0" and events_marked(tab) == "3 events"
  tab.press_in("Timeline", "home")
  for (time, line, charges) in [
    ("6.671 s", "Lily leaps! The pull beats its weight of 30.", "+72 0 −72 +2 0 −2 0"),
    ("7.196 s", "Lily clings to the rod.", "+72 0 −72 +2 0 −2 0"),
    ("7.900 s", "Lily shoots away! Like charges repel.", "+72 0 −60 −10 0 −2 0"),
  ] {
    tab.click("Next event")
    expect shown_time(tab) == time and newest_line(tab) == line and totals(tab) == charges
  }
}

test "the hint also goes once a frog clings, though none has leapt" {
  set_time_limit(120s)
  tab = open_show()
  drag_through(tab, [(600.0, 130.0), (150.0, 130.0), (150.0, 260.0), (600.0, 260.0)])
  expect hint(tab) == "Drag the rod to and fro across a cloth"
  tab.click("Pause")
  drag_through(tab, [(290.0, 565.0), (600.0, 300.0)])
  tab.click("Pause")
  wait(2s)
  expect commentary(tab).has("Pip clings to the rod.") and hint(tab) is none
  expect not commentary(tab).any(line => line.contains("leaps"))
}
