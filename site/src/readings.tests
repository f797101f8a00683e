import test_tabs { BrowserTab, css, wait }
import ./helpers {
  all_charges, all_doing, all_forces, card_of, charge_on, commentary, doing, drag_through,
  events_marked, forces_on, go_to_tick, is_covered, newest_line, open_show, point, rub_fully,
  shown_tick, start_lesson, totals,
}

with test_tabs

test "each frog's card gives its own place and weight" {
  tab = open_show()
  expect tab.texts(css(".frogs strong")) == ["Bruno", "Pip", "Moss", "Lily"]
  expect all_forces(tab) == [40, 20, 30, 30].map(weight => "up 0 < weight {weight}")
  drag_through(tab, [(480.0, 565.0), (680.0, 560.0)])
  wait(500ms)
  expect all_doing(tab) == ["on the bank", "on the bank", "in the pond", "on foil"]
}

test "a rod that's lowered by hand makes Pip rear, with a pull that's short of its weight" {
  set_time_limit(120s)
  tab = open_show()
  expect tab.is_visible("Nothing yet. Everything starts with no charge.")
  rub_fully(tab, 300.0)
  drag_through(tab, [(456.0, 130.0), (300.0, 290.0)])
  wait(2s)

  // With one unit at each end, the eight patches pull the head by 21.0 and push the tail by 14.6.
  expect doing(tab, :pip) == "rearing"
  expect forces_on(tab, :pip) == "up 7 < weight 20"
  card = card_of(tab, :pip)
  (pull, weight) =
    (tab.bounding_boxes(css(".pull"))[card], tab.bounding_boxes(css(".weight"))[card])
  expect (pull.width / (weight.x - pull.x)).is_near(6.4 / 20.0, 0.03)
  expect commentary(tab) == [
    "Pip rears up, pulled by the charge in its head.",
    "The wool gives electrons to the patches that it rubs, so they turn negative.",
  ]
}

test "what the rod loses to a frog shows on that frog's card, and in the frogs' total" {
  set_time_limit(120s)
  tab = open_show()
  rub_fully(tab, 300.0)
  point(tab, 290.0, 565.0)
  tab.pointer_down()
  point(tab, 430.0, 170.0)
  wait(500ms)

  // Pip's head touches two patches, each of which has six units to spare.
  expect all_charges(tab) == ["0", "−12", "0", "0"]
  expect totals(tab) == "+72 0 −60 −12 0 0 0"
}

test "a rod that's pushed through Pip charges it first, and then drives it up without a grip" {
  set_time_limit(120s)
  tab = open_show()
  rub_fully(tab, 300.0)
  drag_through(tab, [(456.0, 130.0), (290.0, 220.0)])
  tab.click("Slow")
  point(tab, 290.0, 220.0)
  tab.pointer_down()
  point(tab, 290.0, 575.0)
  var has_taken = false
  for _ in 0..20 {
    wait(100ms)
    for line in commentary(tab).reversed() {
      if line.starts_with("Pip takes") { has_taken = true }
      expect has_taken or line != "Pip shoots away! Like charges repel."
    }

    if has_taken { expect doing(tab, :pip) != "clinging" }
  }

  expect has_taken and doing(tab, :pip) == "in the air"
}

test "a frog that's let go against the rod reads as at the rod, until it has fallen clear" {
  tab = open_show()
  tab.click("Pause")
  drag_through(tab, [(290.0, 565.0), (600.0, 160.0)])
  expect doing(tab, :pip) == "at the rod"
  tab.click("Pause")
  wait(1s)
  expect doing(tab, :pip) == "in the air"
}

test "a frog that's stood on the pad that the Foil lesson has charged is said to be pushed off" {
  set_time_limit(120s)
  tab = start_lesson("Foil")
  wait(11s)
  tab.click("Pause")
  drag_through(tab, [(165.0, 565.0), (1110.0, 470.0)])
  tab.click("Pause")
  wait(500ms)
  expect commentary(tab)[..2] == [
    "Pip is pushed off the foil! Like charges repel.",
    "Electrons cross between Pip and the foil.",
  ]
}

// Takes a rod that has just been filled on the wool round to a point, and lowers it by steps.
fn lower_rod(tab: BrowserTab, x: F64, to_y: F64) {
  way_down = List.filled_by(15, step => (x, 235.0 + (to_y - 235.0) * F64(step) / 14.0))
  drag_through(tab, [(456.0, 130.0), (456.0, 235.0)] + way_down)
}

// Leaves Pip alone on the bank, facing right, and lowers a full rod behind him.
fn lower_behind_pip(to_y: F64) -> BrowserTab {
  tab = open_show()
  drag_through(tab, [(100.0, 565.0), (700.0, 565.0)])
  drag_through(tab, [(480.0, 565.0), (1110.0, 450.0)])
  rub_fully(tab, 300.0)
  lower_rod(tab, 200.0, to_y)
  tab
}

// Whether Pip is drawn to the left and to the right, at a height that only his head reaches.
fn sides_of_pips_head(tab: BrowserTab) -> List<Bool> {
  wait(200ms)
  [270.0, 325.0].map(x => is_covered(tab, x, 537.0))
}

test "Pip's turning round has no line and is no event, and a replay has him facing as he was" {
  set_time_limit(120s)
  tab = lower_behind_pip(340.0)
  (before_turn, said) = (shown_tick(tab), commentary(tab))
  expect sides_of_pips_head(tab) == [false, true] and events_marked(tab) == "0 events"
  drag_through(tab, [(200.0, 340.0), (200.0, 348.0)])
  wait(1s)
  expect doing(tab, :pip) == "rearing" and events_marked(tab) == "1 event"
  expect newest_line(tab) == "Pip rears up, pulled by the charge in its head."
  expect commentary(tab)[1..] == said

  // By now his head is right over his feet, so its side is plainer as he starts to rear.
  tab.click("Previous event")
  expect sides_of_pips_head(tab) == [true, false]
  go_to_tick(tab, before_turn)
  expect sides_of_pips_head(tab) == [false, true]
}

test "a rod that's lowered behind Pip pulls him up by the head" {
  set_time_limit(120s)
  tab = lower_behind_pip(360.0)
  expect newest_line(tab) == "Pip rears up, pulled by the charge in its head."
  expect forces_on(tab, :pip).ends_with("> weight 20")
}

test "Bruno's card never shows the rod's sign while he charges a pad from the pond" {
  set_time_limit(120s)
  tab = open_show()
  drag_through(tab, [(920.0, 485.0), (380.0, 565.0)])
  drag_through(tab, [(100.0, 565.0), (890.0, 566.0)])
  rub_fully(tab, 300.0)
  lower_rod(tab, 900.0, 450.0)
  for _ in 0..10 {
    wait(1s)
    expect charge_on(tab, :bruno) == "0"
  }

  expect doing(tab, :bruno) == "in the pond"
  expect totals(tab) == "+72 0 −72 0 +27 −27 0"
}
