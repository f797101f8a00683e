import test_tabs { css, wait }
import ./helpers {
  canvas, commentary, doing, drag_through, forces_on, hint, open_show, rub_fully, totals,
}

with test_tabs

test "Show me plays the chosen lesson to its end, on a stage that's been cleared" {
  set_time_limit(120s)
  tab = open_show()
  drag_through(tab, [(600.0, 130.0), (200.0, 130.0)])
  tab.click("Pause")
  tab.click("Rub")
  tab.click("Show me")
  expect not tab.is_visible("Show me")
  wait(9s)
  expect totals(tab) == "+27 −27 0 0 0 0 0" and tab.is_visible("Show me")
}

test "a demonstration stops when someone takes the rod, or turns to another lesson" {
  set_time_limit(120s)
  tab = open_show()
  for way in ["button", "tab", "pointer", "key"] {
    tab.click("Show me")
    wait(300ms)
    match way {
      "button" => tab.click("Let me take over")
      "tab" => tab.click("Foil")
      "pointer" => drag_through(tab, [(600.0, 250.0)])
      else => tab.press_in(canvas, "down")
    }

    wait(600ms)
    stopped_at = totals(tab)
    wait(600ms)
    expect totals(tab) == stopped_at and tab.is_visible("Show me")
  }
}

test "an answer is hidden again for the next question" {
  tab = open_show()
  tab.click("The answer")
  expect tab.is_visible(css("details p"))
  tab.click("Pond")
  expect not tab.is_visible(css("details p"))
}

test "the hint leads a newcomer from the cloth to the first leap" {
  set_time_limit(120s)
  tab = open_show()
  expect hint(tab) == "Drag the rod to and fro across a cloth"
  rub_fully(tab, 300.0)
  expect hint(tab) == "Now lower it slowly over a frog"
  drag_through(tab, [(456.0, 130.0), (300.0, 350.0)])
  wait(1s)
  expect hint(tab) is none
}

test "in Leap, Bruno ends up pushed and flat on the bank, and is never said to rear" {
  set_time_limit(120s)
  tab = open_show()
  tab.click("Show me")
  for _ in 0..30 {
    wait(1s)
    expect not commentary(tab).any(line => line.starts_with("Bruno rears"))
  }

  expect doing(tab, :bruno) == "on the bank"
  expect forces_on(tab, :bruno).starts_with("down")
}
