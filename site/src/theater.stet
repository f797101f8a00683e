// The stage's two canvases: the scenery, which is seldom painted, and the picture in front of it.
import browser
import vectors { vec2 }
import ./paint/pen
import ./paint/picture
import ./paint/scenery
import ./rules/sites { Name }
import ./rules/stage
import ./show { Arrow }

// A hidden tab gets no frames, so a longer gap than this counts as this.
const longest_frame_ms = 100.0

const key_help = "Arrows move the rod. 1 to 4 pick up a frog, and Enter lets it go."

// Gives a canvas about as many pixels as the window has across, and returns whether that changed
// it.
fn fit(canvas: HTMLCanvasElement) -> Bool {
  across = (F64(Window.size().0) * window.device_pixel_ratio).to_int_clamped(600, 2400)
  if canvas.width == across { return false }
  canvas.width = across
  canvas.height = (F64(across) * stage.height / stage.width).to_int_clamped()
  true
}

fn paint_scenery(canvas: HTMLCanvasElement) {
  if pen.start(canvas) is some(fresh) { scenery.draw(fresh) }
}

// A canvas is wiped when its size changes, and when the browser's graphics are reset.
fn keep_scenery_painted(canvas: HTMLCanvasElement) {
  canvas.on_contextrestored(_ => paint_scenery(canvas))
  loop {
    if fit(canvas) { paint_scenery(canvas) }
    await Window.wait_for(["resize"])
  }
}

fn animate(canvas: HTMLCanvasElement) {
  var last_frame = await Window.next_frame()
  loop {
    _ = fit(canvas)
    if pen.start(canvas) is some(fresh) { picture.draw(fresh, show.world, show.traces, show.aids) }
    now = await Window.next_frame()
    show.advance(min(now - last_frame, longest_frame_ms) / 1000.0)
    last_frame = now
  }
}

fn point_of(event: PointerEvent) -> stage.Vector {
  vec2(event.x, event.y) * (stage.width / event.width)
}

fn arrow_of(event: KeyEvent) -> Arrow? {
  Arrow.all.first_where(arrow => arrow.key_name == event.key)
}

// The frogs are numbered from 1, in the order of their cards.
fn frog_of(event: KeyEvent) -> Name? {
  Name.all.first_where(name => event.key == "{Int(name) + 1}")
}

fn press_key(event: KeyEvent) {
  if event.alt or event.ctrl or event.meta { return }
  if arrow_of(event) is some(arrow) {
    event.prevent_default()
    show.press_arrow(arrow)
  } else if event.key == "Enter" {
    show.drop_by_key()
  } else if not event.repeat and frog_of(event) is some(name) {
    show.press_frog_key(name)
  }
}

pub view Theater() {
  <div class="theater" class.replaying={show.is_replaying}>
    <canvas aria-hidden="true" on.mount={await keep_scenery_painted(element)}></canvas>
    <canvas
      id="stage"
      role="application"
      tabindex="0"
      aria-label="The stage. Drag the rod or a frog. {key_help}"
      on.mount={await animate(element)}
      on.pointerdown={if event.button == 0 { show.grab(event.id, point_of(event)) }}
      on.pointermove={show.drag(event.id, point_of(event))}
      on.pointerup={show.let_go(event.id)}
      on.pointercancel={show.let_go(event.id)}
      on.keydown={press_key(event)}
      on.keyup={if arrow_of(event) is some(arrow) { show.release_arrow(arrow) }}
      on.blur={show.release_keys()}
    ></canvas>
    if not show.is_replaying { <p class="key-help" aria-hidden="true">{key_help}</p> }
    if show.hint is some(hint) { <p class="hint">{hint}</p> }
    <div class="notices" role="status">
      if show.is_replaying { <p class="notice replay">"Replay"</p> }
      if show.is_paused { <p class="notice">"Paused"</p> }
      if show.wants_to_take_over {
        <p class="advice"><span>"To take over, press “Try from here” (T) or “Now” (N)."</span></p>
      }
    </div>
  </div>
}
