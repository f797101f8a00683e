// Steps and questions for page tests, which give points in the stage's own units.
import test_tabs { BrowserTab, TestColor, css, open_tab, wait }
import ./rules/sites { Name }

pub const canvas = css("#stage")

// The show runs the same at any frame rate, and a low one is quicker to test.
pub fn open_show() -> BrowserTab {
  tab = open_tab("/")
  tab.set_frame_rate(10)
  wait(200ms)
  tab
}

pub fn stage_scale(tab: BrowserTab) -> F64 { tab.bounding_box(canvas).width / 1200.0 }

pub fn color(tab: BrowserTab, x: F64, y: F64) -> TestColor {
  scale = stage_scale(tab)
  tab.color_at(canvas, x * scale, y * scale)
}

// Whether something solid that moves, such as a frog or the rod, is drawn at a point.
pub fn is_covered(tab: BrowserTab, x: F64, y: F64) -> Bool { color(tab, x, y).a == 255 }

// The sign of the mark that's drawn at a point, by its color.
pub fn mark_at(tab: BrowserTab, x: F64, y: F64) -> Str {
  seen = color(tab, x, y)
  if seen.r - seen.b > 120 and seen.g < 120 {
    "+"
  } else if seen.b - seen.r > 120 {
    "−"
  } else {
    "none"
  }
}

pub fn point(tab: BrowserTab, x: F64, y: F64) {
  scale = stage_scale(tab)
  tab.point_at(canvas, x * scale, y * scale)
}

// Presses at the first point, rests at each of the others, and lets go.
pub fn drag_through(tab: BrowserTab, points: [(F64, F64)]) {
  for index, (x, y) in points {
    point(tab, x, y)
    if index == 0 { tab.pointer_down() } else { wait(500ms) }
  }

  tab.pointer_up()
}

pub fn hold_key(tab: BrowserTab, key_name: Str, time: Duration) {
  tab.key_down(key_name)
  wait(time)
  tab.key_up(key_name)
}

// Fills every patch of a rod that's still where it started, on the cloth at `x`.
pub fn rub_fully(tab: BrowserTab, x: F64) {
  strokes =
    List.filled_by(10, stroke => (x + (if stroke % 2 == 0 { -156.0 } else { 156.0 }), 130.0))
  drag_through(tab, [(600.0, 130.0)] + strokes)
}

// The charge on the wool, the silk, the rod, the frogs, the pads and the ground, and then its
// total.
pub fn totals(tab: BrowserTab) -> Text { tab.texts(css(".totals dd")).join(" ") }

// What the cards say, from left to right, of what each frog is doing, its charge and its forces.
pub fn all_doing(tab: BrowserTab) -> List<Text> { tab.texts(css(".doing")) }
pub fn all_charges(tab: BrowserTab) -> List<Text> { tab.texts(css(".frogs .charge")) }
pub fn all_forces(tab: BrowserTab) -> List<Text> { tab.texts(css(".contest")) }

// Which of the cards has a frog's name on it.
pub fn card_of(tab: BrowserTab, name: Name) -> Int {
  tab.texts(css(".frogs strong")).find(name.label) else panic("{name.label} has no card")
}

pub fn doing(tab: BrowserTab, name: Name) -> Text { all_doing(tab)[card_of(tab, name)] }
pub fn charge_on(tab: BrowserTab, name: Name) -> Text { all_charges(tab)[card_of(tab, name)] }
pub fn forces_on(tab: BrowserTab, name: Name) -> Text { all_forces(tab)[card_of(tab, name)] }

// The newest line is first.
pub fn commentary(tab: BrowserTab) -> List<Text> { tab.texts(css(".commentary li")) }
pub fn newest_line(tab: BrowserTab) -> Text? { commentary(tab).first() }

// What the frogs' cards, the totals and the commentary say.
pub fn readings(tab: BrowserTab) -> List<Text> {
  tab.texts(css(".frogs li")) + [totals(tab)] + commentary(tab)
}

// The text of something that the page has one of at most.
fn lone_text(tab: BrowserTab, target: Str) -> Text? {
  texts = tab.texts(target)
  expect texts.size <= 1
  texts.first()
}

// What the stage tells a newcomer to do next, and what it tells someone who reaches into a replay.
pub fn hint(tab: BrowserTab) -> Text? { lone_text(tab, css(".hint")) }
pub fn advice(tab: BrowserTab) -> Text? { lone_text(tab, css(".advice")) }

pub fn caption(tab: BrowserTab) -> Text {
  lone_text(tab, css(".caption")) else panic("only Big has a caption")
}

// How many events the timeline says that it has, as in "4 events".
pub fn events_marked(tab: BrowserTab) -> Text { tab.name_of(css(".marks")) }

// The ticks at which the timeline's marks are drawn. Each is a stroke such as "M1023 0v1".
pub fn marked_ticks(tab: BrowserTab) -> List<Int> {
  strokes = tab.attribute(css(".marks path"), "d") else panic("the marks are a path")
  strokes.split('M')
    .list()[1..]
    .map(stroke => stroke.strip_suffix(" 0v1")?.to_int() else panic("{stroke} is no mark"))
}

// The moment that's shown, and the first and last that are kept, as the timeline writes them.
pub fn shown_time(tab: BrowserTab) -> Text { tab.texts(css(".shown")).join("") }
pub fn kept_times(tab: BrowserTab) -> Text { tab.texts(css(".earliest, .latest")).join(" to ") }

pub fn shown_tick(tab: BrowserTab) -> Int {
  tab.value("Timeline").to_int() else panic("a slider's value is a number")
}

pub fn go_to_tick(tab: BrowserTab, tick: Int) { tab.type("Timeline", "{tick}") }

// Lets a show that's running at full speed reach a time, and pauses it at just that tick.
pub fn pause_at(tab: BrowserTab, time: Duration) {
  tick = time.ms() * 240 / 1000
  wait(Duration.from_ms((tick - shown_tick(tab)) * 1000 / 240))
  tab.press("p")
  for _ in shown_tick(tab)..tick { tab.press(".") }
  expect shown_tick(tab) == tick
}

pub fn start_lesson(label: Str) -> BrowserTab {
  tab = open_show()
  tab.click(label)
  tab.click("Show me")
  tab
}

pub fn leap_paused_at(time: Duration) -> BrowserTab {
  tab = start_lesson("Leap")
  pause_at(tab, time)
  tab
}
