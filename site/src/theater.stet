// The stage's two canvases: the scenery, which is painted once, and the picture in front of it.
import browser
import ./paint/pen
import ./paint/picture
import ./paint/scenery
import ./rules/stage
import ./show

// A hidden tab gets no frames, so a longer gap than this counts as this.
const longest_frame_ms = 100.0

// Gives a canvas about as many pixels as the window has across, and returns whether that changed
// it.
fn fit(canvas: HTMLCanvasElement) -> Bool {
  across = (F64(Window.size().0) * window.device_pixel_ratio).to_int_clamped(600, 2400)
  if canvas.width == across { return false }
  canvas.width = across
  canvas.height = (F64(across) * stage.height / stage.width).to_int_clamped()
  true
}

fn keep_scenery_sharp(canvas: HTMLCanvasElement) {
  loop {
    if fit(canvas) and pen.start(canvas) is some(fresh) { scenery.draw(fresh) }
    await Window.wait_for(["resize"])
  }
}

fn animate(canvas: HTMLCanvasElement) {
  var last_frame = await Window.next_frame()
  loop {
    _ = fit(canvas)
    if pen.start(canvas) is some(fresh) { picture.draw(fresh, show.world) }
    now = await Window.next_frame()
    show.advance(min(now - last_frame, longest_frame_ms) / 1000.0)
    last_frame = now
  }
}

pub view Theater() {
  <div class="theater">
    <canvas aria-hidden="true" on.mount={await keep_scenery_sharp(element)}></canvas>
    <canvas id="stage" role="img" aria-label="The stage" on.mount={await animate(element)}></canvas>
  </div>
}
